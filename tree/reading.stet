// The ways to read a tree: its tokens, its groups, one level at a time, or all of it in a walk.

part of token_trees

// A group covers the positions `open..end`, which include its brackets.
pub data Group { open: Size, end: Size, ending: Ending }

// Returns the position of the group's closer, or none if that's missing.
pub fn Group.close(self) -> Int? {
  if @ending == :closed { @end - 1 } else { none }
}

fn Group.contents_end(self) -> Int { @close() else @end }

spec fn Group.is_in(self, links: [Link]) -> Bool {
  links.get(@open) is some(:opener(ending, end)) and ending == @ending and end == @end
}

spec fn is_leaf(links: [Link], at: Int) -> Bool {
  links.get(at) is some(:ordinary | :misfit(_) | :stray)
}

// Gives back the tokens, in their order.
pub fn Tree.flatten(take self) -> List<Token> {
  claim identical(result, old @tokens)

  take @tokens
}

// Returns every group at every depth, in the order of their openers.
pub fn Tree.groups(self) -> List<Group> {
  claim every group in result { @group_at(group.open) == group }
  claim every at in 0..@tokens.size {
    if @group_at(at) is some(group) { result.has(group) }
  }

  claim every i in 1..result.size { result[i - 1].open < result[i].open }

  var groups = List<Group>()
  for open, link in @links {
    if link is :opener(ending, end) { groups.push(Group { open, end, ending }) }
  }

  groups
}

// Returns the group that the token at a position opens or closes. Returns none for a leaf, and for
// a position that has no token.
pub fn Tree.group_at(self, position: Int) -> Group? {
  claim match result {
    some(group) => group.is_in(@links) and (position == group.open or position == group.close())
    none => is_leaf(@links, position) or position < 0 or position >= @tokens.size
  }

  match try @links.get(position) {
    :opener(ending, end) => Group { open: position, end, ending }
    :closer(open) => Group { open, end: position + 1, ending: :closed }
    :ordinary | :misfit(_) | :stray => none
  }
}

// A leaf has its token's position. It's an ordinary token, or a closer that closes nothing.
pub type Node = leaf(Size) | group(Group)

// Returns the nodes that aren't inside any group.
pub fn Tree.roots(self) -> Nodes {
  claim result.at == 0 and result.stop == @tokens.size and result.links == @links

  Nodes { links: @links, at: 0, stop: @links.size }
}

// Returns the nodes that are directly inside one of this tree's groups, between its brackets.
pub fn Tree.children(self, group: Group) -> Nodes {
  require @group_at(group.open) == group

  claim result.at == group.open + 1 and result.links == @links
  claim result.stop == if group.ending == :closed { group.end - 1 } else { group.end }

  Nodes { links: @links, at: group.open + 1, stop: group.contents_end() }
}

// A run of siblings, in order. Each takes constant time, however much is inside it.
pub type Nodes { links: [Link], at: Size, stop: Size }
  claim is_well_nested(@links, @links.size) and @at <= @stop <= @links.size
  claim every at in @at..@stop {
    if @links[at] is :opener(_, end) { end <= @stop }
  }
  claim every at in @at..@stop {
    if @links[at] is :closer(open) { open >= @at }
  }

// This is for the proof in proved.stet.
internal spec fn Nodes.tokens_left(self) -> Int { @stop - @at }

pub Nodes is Iterator {
  fn next(edit self) -> Node? {
    // The nodes cover the run with no gap and no overlap.
    claim @stop == old @stop and @links == old @links
    claim match result {
      some(:leaf(at)) => at == old @at and @at == at + 1 and is_leaf(@links, at)
      some(:group(group)) => group.open == old @at and @at == group.end and group.is_in(@links)
      none => old @at == @stop and @at == @stop
    }

    at = @at
    if at >= @stop { return none }
    if @links[at] is :opener(ending, end) {
      @at = end
      return :group(Group { open: at, end, ending })
    }

    @at += 1
    :leaf(at)
  }
}

// A step of a walk. A group's brackets are part of its `:enter` and its `:leave`.
pub type Step = enter(Group) | leaf(Size) | leave(Group)

// Visits the whole tree in order, without recursion, so it's safe at any depth. Every group is both
// entered and left, even if its closer is missing.
pub fn Tree.walk(self) -> Walk { Walk { links: @links, at: 0, inside: [] } }

pub type Walk { links: [Link], at: Size, inside: List<Group> }
  claim is_well_nested(@links, @links.size) and @at <= @links.size
  claim every group in @inside {
    group.open < @at <= group.contents_end()
      and @links[group.open] == :opener(group.ending, group.end)
  }
  claim every j in 0..@inside.size {
    every i in 0..j { @inside[j].end <= @inside[i].contents_end() }
  }
  claim every at in @at..@links.size {
    if @links[at] is :closer(open) and open < @at {
      any group in @inside { group.open == open }
    }
  }

// These are for the proof in proved.stet.
internal spec fn Walk.tokens_left(self) -> Int { @links.size - @at }
internal spec fn Walk.position(self) -> Int { @at }
internal spec fn Walk.entered(self) -> [Group] { @inside }

pub Walk is Iterator {
  fn next(edit self) -> Step? {
    claim @links == old @links
    claim match result {
      some(:enter(group) | :leave(group)) => group.is_in(@links)
      some(:leaf(at)) => is_leaf(@links, at)
      none => @at == @links.size and @inside.is_empty()
    }

    at = @at
    if @inside.last() is some(group) and at == group.contents_end() {
      @at = group.end
      _ = @inside.pop()
      return :leave(group)
    }

    link = try @links.get(at)
    @at += 1
    :opener(ending, end) = link else return :leaf(at)
    entered = Group { open: at, end, ending }
    @inside.push(entered)
    :enter(entered)
  }
}
