// Works out the shape of the tree from the tokens' roles.
//
// The shape is one link for each token. Nothing in it is recursive, so building, copying, comparing
// or dropping a tree takes no call stack, however deep the tree is.

import ./roles { Numbered }
import ./supply { Supply }

// How a group came to its end.
pub type Ending = closed | unclosed | mismatched

pub type Link =
  | leaf
  | stray                 // A closer that stays as a leaf, unless it's part of a mismatch.
  | opener(Ending, Size)  // This has the position just after the group's last token.
  | closer(Size)          // This has the position of the group's opener.

// A group that hasn't ended yet.
data Open { at: Size, kind: Size }

type Builder {
  total: Size,              // The number of tokens in the input.
  links: List<Link> = [],   // One for each token so far.
  stack: List<Open> = [],   // The innermost group is last.
  open_counts: List<Size>,  // How many groups of each kind are on the stack.
}

pub fn link(input: Numbered) -> List<Link> {
  var supply = Supply(input)
  var builder = Builder { total: input.roles.size, open_counts: List.filled(input.kind_count, 0) }
  for at, role in input.roles {
    match role {
      :ordinary => builder.links.push(:leaf)
      :opens(kind) => {
        supply.pass(at, kind)
        builder.open_group(kind)
      }
      :closes(kind) => {
        supply.pass(at, kind)
        builder.add_closer(kind, supply)
      }
    }
  }

  builder.links
}

// This is the recovery rule. A closer that doesn't fit the innermost group may cut it short only if
// no later closer could do the job instead.
fn Builder.add_closer(edit self, kind: Size, supply: Supply) {
  innermost = @stack.last() else return @links.push(:stray)
  if innermost.kind == kind {
    @close_group()
  } else if @is_short_of_closers(kind, supply) {
    // A group leaves the stack only once, so all of these loops together take linear time.
    while @stack[@stack.size - 1].kind != kind { @end_group(:unclosed) }
    @close_group()
  } else if @is_short_of_closers(innermost.kind, supply) {
    // One closer too many has met one too few, so this one was probably mistyped.
    @links.push(:leaf)
    @end_group(:mismatched)
  } else {
    @links.push(:stray)
  }
}

// Whether more groups of a kind are open than the rest of the input can close.
fn Builder.is_short_of_closers(self, kind: Size, supply: Supply) -> Bool {
  @open_counts[kind] > supply.closers_left(kind)
}

// Until something ends it, a group is unclosed and runs to the end of the input.
fn Builder.open_group(edit self, kind: Size) {
  @stack.push(Open { at: @links.size, kind })
  @open_counts[kind] += 1
  @links.push(:opener(:unclosed, @total))
}

fn Builder.close_group(edit self) {
  @links.push(:closer(@stack[@stack.size - 1].at))
  @end_group(:closed)
}

// Ends the innermost group just after the latest token.
fn Builder.end_group(edit self, ending: Ending) {
  innermost = @stack.remove(@stack.size - 1)
  @open_counts[innermost.kind] -= 1
  @links[innermost.at] = :opener(ending, @links.size)
}
