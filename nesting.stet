// Works out the shape of the tree from the tokens' roles.
//
// The shape is one link for each token. Nothing in it is recursive, so building, copying, comparing
// or dropping a tree takes no call stack, however deep the tree is.

import ./roles { Numbered }

// How a group came to its end.
pub type Ending = closed | unclosed

pub type Link =
  | leaf
  | stray                 // A closer that stays as a leaf.
  | opener(Ending, Size)  // This has the position just after the group's last token.
  | closer(Size)          // This has the position of the group's opener.

// The links of the tokens so far, out of `total`, and the openers of the groups that are still
// open.
type Builder { total: Size, links: List<Link> = [], open: List<Size> = [] }

// Until something ends it, a group is unclosed and runs to the end of the input.
fn Builder.add_opener(edit self) {
  @open.push(@links.size)
  @links.push(:opener(:unclosed, @total))
}

fn Builder.add_closer(edit self) {
  opener = @open.pop() else panic("a group is open")
  @links.push(:closer(opener))
  @links[opener] = :opener(:closed, @links.size)
}

pub fn link(input: Numbered) -> List<Link> {
  var builder = Builder { total: input.roles.size }
  for role in input.roles {
    match role {
      :ordinary => builder.links.push(:leaf)
      :opens(_) => builder.add_opener()
      :closes(kind) => if builder.open.last() is some(opener)
          and input.roles[opener] == :opens(kind) {
        builder.add_closer()
      } else {
        builder.links.push(:stray)
      }
    }
  }

  builder.links
}
