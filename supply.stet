// The lookahead that guides recovery: for each kind, how many closers are still to come for the
// groups that are open now.

import ./roles { Numbered, Role }
import ./specs/recovery_rules { spare_closers }

pub type Supply {
  // For each kind, the closers ahead that no opener ahead will take. Other kinds are ignored.
  spare: List<Size>,
  // For each bracket, what `spare` is for its kind just after it.
  spare_after: List<Size>,
}

// Whether this is the supply just before the token at a position.
pub spec fn Supply.is_at(self, roles: [Role<Size>], position: Int) -> Bool {
  (every kind, spare in @spare { spare == spare_closers(roles, kind, position) })
    and @spare_after.size == roles.size
    and every at, role in roles {
      if role is :opens(kind) | :closes(kind) {
        kind < @spare.size and @spare_after[at] == spare_closers(roles, kind, at + 1)
      }
    }
}

pub spec fn Supply.kind_count(self) -> Int { @spare.size }

// Returns the supply before the first token.
pub fn Supply.new(input: Numbered) -> Supply {
  claim result.is_at(input.roles, 0)

  var spare = List<Size>.filled(input.kind_count, 0)
  var spare_after = List<Size>.filled(input.roles.size, 0)
  for at, role in reverse input.roles {
    invariant spare.size == input.kind_count and spare_after.size == input.roles.size
    invariant every kind, count in spare { count == spare_closers(input.roles, kind, at) }
    invariant every later in at..input.roles.size {
      if input.roles[later] is :opens(kind) | :closes(kind) {
        spare_after[later] == spare_closers(input.roles, kind, later + 1)
      }
    }

    match role {
      :closes(kind) => {
        spare_after[at] = spare[kind]
        spare[kind] += 1
      }
      :opens(kind) => {
        spare_after[at] = spare[kind]
        if spare[kind] > 0 { spare[kind] -= 1 }
      }
      :ordinary => {}
    }
  }

  Supply { spare, spare_after }
}

// Moves past the bracket at a position. Call it for every bracket, in order.
pub fn Supply.pass(edit self, at: Size, kind: Size) {
  require at < @spare_after.size, kind < @spare.size

  @spare[kind] = @spare_after[at]
}

pub fn Supply.closers_left(self, kind: Size) -> Size {
  require kind < @spare.size

  @spare[kind]
}
