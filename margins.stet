// The kinds and indentations of the open groups, indexed so that a closer can find the group that
// it lines up with in constant time. Searching the stack for it could take quadratic time.
//
// A group's depth is its place in the stack, from 0 for the outermost.

import ./lines { Indentation }

pub data Margin { kind: Size, indentation: Indentation }

// An open group. It hides two groups from the indexes, which show them again when it ends.
pub type Entry {
  pub readonly margin: Margin,
  pub readonly rank: Size,  // How many groups of its kind are around it.
  outer_of_kind: Size?,     // The depth of the nearest of those.
  outer_at_margin: Size?,   // The same, among those that are indented as it is.
}

pub type Margins {
  pub readonly groups: List<Entry>,
  by_kind: List<Size?>,
  by_margin: Map<Margin, Size?>,
}

pub fn Margins.new(kind_count: Size) -> Margins {
  Margins { groups: [], by_kind: List.filled(kind_count, none), by_margin: Map() }
}

// Returns the depth of the nearest open group of a kind.
pub fn Margins.nearest_of(self, kind: Size) -> Size? {
  require kind < @by_kind.size

  @by_kind[kind]
}

// Returns the depth of the nearest open group that has this kind and indentation.
pub fn Margins.nearest_at(self, margin: Margin) -> Size? { try @by_margin.get(margin) }

pub fn Margins.push(edit self, margin: Margin) {
  outer_of_kind = @nearest_of(margin.kind)
  outer_at_margin = @nearest_at(margin)
  rank = if outer_of_kind is some(depth) { @groups[depth].rank + 1 } else { 0 }
  @by_kind[margin.kind] = @groups.size
  @by_margin[margin] = @groups.size
  @groups.push(Entry { margin, rank, outer_of_kind, outer_at_margin })
}

// Forgets all but the outermost `count` groups.
pub fn Margins.truncate(edit self, count: Size) {
  while @groups.size > count {
    ended = @groups.pop() else panic("a group is open")
    @by_kind[ended.margin.kind] = ended.outer_of_kind
    @by_margin[ended.margin] = ended.outer_at_margin
  }
}
