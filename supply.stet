// The lookahead that guides recovery: for each kind, how many closers are still to come for the
// groups that are open now.

import ./roles { Numbered }

pub type Supply {
  // For each kind, the closers ahead that no opener ahead will take. Other kinds are ignored.
  spare: List<Size>,
  // For each bracket, what `spare` is for its kind just after it.
  spare_after: List<Size>,
}

// Returns the supply before the first token.
pub fn Supply.new(input: Numbered) -> Supply {
  var spare = List<Size>.filled(input.kind_count, 0)
  var spare_after = List<Size>.filled(input.roles.size, 0)
  for at, role in reverse input.roles {
    match role {
      :closes(kind) => {
        spare_after[at] = spare[kind]
        spare[kind] += 1
      }
      :opens(kind) => {
        spare_after[at] = spare[kind]
        if spare[kind] > 0 { spare[kind] -= 1 }
      }
      :ordinary => {}
    }
  }

  Supply { spare, spare_after }
}

// Moves past the bracket at a position. Call it for every bracket, in order.
pub fn Supply.pass(edit self, at: Size, kind: Size) { @spare[kind] = @spare_after[at] }

pub fn Supply.closers_left(self, kind: Size) -> Size { @spare[kind] }
