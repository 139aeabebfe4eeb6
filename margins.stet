// The kinds and indentations of the open groups, indexed so that a closer can find the group that
// it lines up with in constant time. Searching the stack for it could take quadratic time.
//
// A group's depth is its place in the stack, from 0 for the outermost.

import ./lines { Indentation }

pub data Margin { kind: Size, indentation: Indentation }

// An open group. It hides two groups from the indexes, which show them again when it ends.
pub type Entry {
  pub readonly margin: Margin,
  pub readonly rank: Size,  // How many groups of its kind are around it.
  outer_of_kind: Size?,     // The depth of the nearest of those.
  outer_at_margin: Size?,   // The same, among those that are indented as it is.
}

pub type Margins {
  pub readonly groups: List<Entry>,
  by_kind: List<Size?>,
  by_margin: Map<Margin, Size?>,
}
  claim every kind, nearest in @by_kind { is_nearest_of(@groups, @groups.size, kind, nearest) }
  claim every margin: Margin {
    is_nearest_at(@groups, @groups.size, margin, @by_margin.get(margin) else none)
  }
  claim every depth, group in @groups {
    group.margin.kind < @by_kind.size
      and is_nearest_of(@groups, depth, group.margin.kind, group.outer_of_kind)
      and is_nearest_at(@groups, depth, group.margin, group.outer_at_margin)
  }
  claim every depth, group in @groups {
    group.rank == @groups[..depth].count(outer => outer.margin.kind == group.margin.kind)
  }

// Whether `found` is the depth of the last group of a kind, among the first `count`.
pub spec fn is_nearest_of(groups: [Entry], count: Int, kind: Int, found: Size?) -> Bool {
  require 0 <= count <= groups.size

  (if found is some(depth) { depth < count and groups[depth].margin.kind == kind } else { true })
    and every inner in (found else -1) + 1..count { groups[inner].margin.kind != kind }
}

// The same, for the groups at one margin.
pub spec fn is_nearest_at(groups: [Entry], count: Int, margin: Margin, found: Size?) -> Bool {
  require 0 <= count <= groups.size

  (if found is some(depth) { depth < count and groups[depth].margin == margin } else { true })
    and every inner in (found else -1) + 1..count { groups[inner].margin != margin }
}

pub spec fn Margins.kind_count(self) -> Int { @by_kind.size }

pub fn Margins.new(kind_count: Size) -> Margins {
  Margins { groups: [], by_kind: List.filled(kind_count, none), by_margin: Map() }
}

// Returns the depth of the nearest open group of a kind.
pub fn Margins.nearest_of(self, kind: Size) -> Size? {
  proved require kind < @kind_count()

  claim is_nearest_of(@groups, @groups.size, kind, result)

  @by_kind[kind]
}

// Returns the depth of the nearest open group that has this kind and indentation.
pub fn Margins.nearest_at(self, margin: Margin) -> Size? {
  claim is_nearest_at(@groups, @groups.size, margin, result)

  try @by_margin.get(margin)
}

pub fn Margins.push(edit self, margin: Margin) {
  proved require margin.kind < @kind_count()

  claim @kind_count() == (old self).kind_count() and @groups.size == old @groups.size + 1
  claim @groups[..@groups.size - 1] == old @groups and @groups[@groups.size - 1].margin == margin

  outer_of_kind = @nearest_of(margin.kind)
  outer_at_margin = @nearest_at(margin)
  proof rank_follows(@groups, margin.kind, outer_of_kind)
  rank = if outer_of_kind is some(depth) { @groups[depth].rank + 1 } else { 0 }
  @by_kind[margin.kind] = @groups.size
  @by_margin[margin] = @groups.size
  @groups.push(Entry { margin, rank, outer_of_kind, outer_at_margin })
}

// Forgets all but the outermost `count` groups.
pub fn Margins.truncate(edit self, count: Size) {
  claim @kind_count() == (old self).kind_count()
  claim @groups == (old @groups)[..min(count, old @groups.size)]

  while @groups.size > count {
    decreases @groups.size

    @pop()
  }
}

fn Margins.pop(edit self) {
  proved require @groups.size > 0

  claim @groups.size == old @groups.size - 1
  claim @kind_count() == (old self).kind_count()
    and @groups == (old @groups)[..old @groups.size - 1]

  ended = @groups.pop() else panic("a group is open")
  @by_kind[ended.margin.kind] = ended.outer_of_kind
  @by_margin[ended.margin] = ended.outer_at_margin
}

proof fn rank_follows(groups: [Entry], kind: Int, nearest: Size?) {
  require is_nearest_of(groups, groups.size, kind, nearest)

  claim groups.count(outer => outer.margin.kind == kind)
    == if nearest is some(depth) {
      groups[..depth].count(outer => outer.margin.kind == kind) + 1
    } else {
      0
    }
}
