// Nests a flat run of tokens into a tree of bracketed groups, even when the brackets are wrong.
//
// A position is an index into the tokens, counting from 0.

pub module

must not panic

import ./dedents
import ./lines
import ./nesting
import ./roles
import ./shape { Link, is_fault, is_never_cut_early, is_well_nested, suits_roles }
import ./specs/balance {
  has_one_extra_closer, is_balanced, is_simple_pair, simple_stack_ignores_names,
}
import ./specs/flat_rules {
  adopts_no_sibling, balanced_input_is_kept, closes_by_flat_rule, ends_by_flat_rule, flat_brackets,
  flat_rule_ignores_names, flat_rule_keeps_stretches, flat_rule_makes_siblings,
  flat_rule_wastes_no_closer, has_flat_opener, no_flat_kinds_leave_the_table, wastes_no_flat_closer,
}
import ./specs/indentation_rules {
  follows_indentation, indentation_blames_one_closer, indentation_ignores_names,
  indentation_keeps_stretches, is_cut_only_at_dedents, keeps_lined_up_stretches,
  no_lines_leave_the_table, swallows_no_dedent,
}
import ./specs/recovery_rules {
  follows_table, keeps_balanced_stretches, stretches_leave_one_fault, table_ignores_names,
  table_keeps_stretches,
}

// What a token does: `:opens(kind)`, `:closes(kind)` or `:ordinary`. A closer fits an opener if
// their kinds are equal.
pub type Role<Kind: Any> = roles.Role<Kind>

// How far a line is indented, in any unit.
pub type Indentation = lines.Indentation

// How a group ends:
// - `:closed`: its last token is a closer of its own kind.
// - `:unclosed`: its closer is missing.
// - `:mismatched`: its closer is missing, and its last child is a leaf that's a closer of another
//   kind, which was probably meant for it.
pub type Ending = shape.Ending

// A group covers the positions `open..end`, which include its brackets.
pub data Group { open: Size, end: Size, ending: Ending }

// Returns the position of the group's closer, or none if that's missing.
pub fn Group.close(self) -> Int? {
  if @ending == :closed { @end - 1 } else { none }
}

fn Group.contents_end(self) -> Int { @close() else @end }

spec fn Group.is_in(self, links: [Link]) -> Bool {
  links.get(@open) is some(:opener(ending, end)) and ending == @ending and end == @end
}

spec fn is_leaf(links: [Link], at: Int) -> Bool {
  links.get(at) is some(:ordinary | :misfit(_) | :stray)
}

pub type Diagnostic =
  | unclosed(Size)          // The opener at this position has no closer.
  | stray(Size)             // The closer at this position closes nothing.
  | mismatched(Size, Size)  // This opener's group ends at this closer, which is of another kind.

// Returns the position of the bracket that it's about, or of the opener if there are two.
pub fn Diagnostic.position(self) -> Size {
  match self {
    :unclosed(at) | :stray(at) | :mismatched(at, _) => at
  }
}

spec fn Diagnostic.points_at(self, position: Int) -> Bool {
  match self {
    :unclosed(at) | :stray(at) => position == at
    :mismatched(open, close) => position == open or position == close
  }
}

spec fn Diagnostic.overlaps(self, other: Diagnostic) -> Bool {
  match self {
    :unclosed(at) | :stray(at) => other.points_at(at)
    :mismatched(open, close) => other.points_at(open) or other.points_at(close)
  }
}

spec fn Diagnostic.is_true_of(self, links: [Link]) -> Bool {
  match self {
    :unclosed(open) => links.get(open) is some(:opener(:unclosed, _))
    :stray(close) => links.get(close) is some(:stray)
    :mismatched(open, close) =>
      links.get(open) is some(:opener(:mismatched, end)) and end == close + 1
  }
}

Diagnostic is Shown {
  fn text(self) -> Text {
    match self {
      :unclosed(open) => "the opener at token {open} is never closed"
      :stray(close) => "the closer at token {close} closes nothing"
      :mismatched(open, close) =>
        "the opener at token {open} doesn't match the closer at token {close}"
    }
  }
}

pub type Tree<Token: Any> {
  pub readonly tokens: List<Token>,
  pub readonly diagnostics: List<Diagnostic>,  // These are in order of position.
  links: List<Link>,
}
  claim @links.size == @tokens.size and is_well_nested(@links, @links.size)
  claim every diagnostic in @diagnostics { diagnostic.is_true_of(@links) }
  claim is_in_order(@diagnostics) and has_no_repeats(@diagnostics)

// Builds the tree. It calls `role_of` once for each token, in order.
pub fn nest<Token: Any, Kind: Key>(
  take tokens: List<Token>,
  role_of: fn(Token) -> Role<Kind>,
) -> Tree<Token> {
  spec given = (old tokens).map(role_of)

  claim identical(result.tokens, old tokens)
  claim result.keeps_shared_rules(given)

  // Each closer closes a group, is mismatched or is stray, as README.md's recovery table says.
  claim follows_table(result.links, given)
  claim is_never_cut_early(result.links, given.size)

  // A mistake never spoils a balanced stretch of the input.
  claim keeps_balanced_stretches(result.links, given)

  numbered = roles.number(tokens, role_of)
  proof simple_stack_ignores_names(given, numbered.roles)

  links = nesting.link(numbered)
  proof table_ignores_names(links, given, numbered.roles)
  proof table_keeps_stretches(links, given)
  proof if has_one_extra_closer(given) { stretches_leave_one_fault(links, given) }
  Tree { tokens, diagnostics: diagnose(links), links }
}

// Builds the tree as `nest` does, but lets the indentation guide the repairs. `indentation_of`
// returns the indentation of the line that a token starts, or none if it doesn't start one. Each
// function is called once for each token, in order.
pub fn nest_by_indentation<Token: Any, Kind: Key>(
  take tokens: List<Token>,
  role_of: fn(Token) -> Role<Kind>,
  indentation_of: fn(Token) -> Indentation?,
) -> Tree<Token> {
  spec given = (old tokens).map(role_of)
  spec given_starts = (old tokens).map(indentation_of)

  claim identical(result.tokens, old tokens)
  claim result.keeps_shared_rules(given)

  // Each closer is treated, and each unclosed group ends, as README.md's rules say.
  claim follows_indentation(result.links, given, given_starts)
  claim swallows_no_dedent(result.links, given_starts, given.size)
  claim is_cut_only_at_dedents(result.links, given_starts)

  // A mistake never spoils a balanced stretch whose closers line up.
  claim keeps_lined_up_stretches(result.links, given, given_starts)

  // If no token starts a line, it does as `nest` does.
  claim if given_starts.all(start => start is none) {
    follows_table(result.links, given) and is_never_cut_early(result.links, given.size)
  }

  numbered = roles.number(tokens, role_of)
  starts = tokens.map(indentation_of)
  proof simple_stack_ignores_names(given, numbered.roles)

  var links = nesting.link_by_indentation(numbered, starts)
  dedents.end_unclosed_groups(edit links, starts)
  proof indentation_ignores_names(links, given, numbered.roles, starts)
  proof indentation_keeps_stretches(links, given, starts)
  proof if has_one_extra_closer(given) { indentation_blames_one_closer(links, given, starts) }
  proof if starts.all(start => start is none) { no_lines_leave_the_table(links, given, starts) }
  Tree { tokens, diagnostics: diagnose(links), links }
}

// Builds the tree as `nest` does, but the kinds in `flat_kinds` don't nest in themselves. An opener
// of one ends the open group of its kind, unclosed, unless that would break up a group whose span
// is balanced. A closer of one always closes the nearest open group of its kind, if there is one.
// It calls `role_of` once for each token, in order.
pub fn nest_with_flat_kinds<Token: Any, Kind: Key + Copy>(
  take tokens: List<Token>,
  role_of: fn(Token) -> Role<Kind>,
  flat_kinds: [Kind],
) -> Tree<Token> {
  spec given = (old tokens).map(role_of)
  spec given_flat = flat_brackets(given, flat_kinds)

  claim identical(result.tokens, old tokens)
  claim result.keeps_shared_rules(given)

  // Each closer is treated, and each group ends, as README.md's table and its rules for flat kinds
  // say.
  claim closes_by_flat_rule(result.links, given, given_flat)
  claim ends_by_flat_rule(result.links, given, given_flat)

  // A mistake never spoils a balanced stretch, and a flat kind's groups and closers go where they
  // belong.
  claim keeps_balanced_stretches(result.links, given)
  claim adopts_no_sibling(result.links, given, flat_kinds)
  claim wastes_no_flat_closer(result.links, given, flat_kinds)

  // If no token opens a flat kind, it does as `nest` does.
  claim if not has_flat_opener(given, given_flat) {
    follows_table(result.links, given) and is_never_cut_early(result.links, given.size)
  }

  // `role_of` may be asked only once about each token, so its answers are kept for two uses.
  // They're roles already, which is why numbering them needs only `role => role`.
  answers = tokens.map(role_of)
  numbered = roles.number(answers, role => role)
  is_flat = nesting.find_flat_brackets(answers, flat_kinds)
  proof simple_stack_ignores_names(given, numbered.roles)

  links = nesting.link_with_flat_kinds(numbered, is_flat)
  proof flat_rule_ignores_names(links, given, numbered.roles, is_flat)
  proof flat_rule_keeps_stretches(links, given, is_flat)
  proof if has_one_extra_closer(given) { stretches_leave_one_fault(links, given) }
  proof if is_balanced(given) { balanced_input_is_kept(links, given) }
  proof flat_rule_makes_siblings(links, given, flat_kinds, is_flat)
  proof flat_rule_wastes_no_closer(links, given, flat_kinds, is_flat)
  proof if not has_flat_opener(given, is_flat) {
    no_flat_kinds_leave_the_table(links, given, flat_kinds, is_flat)
  }

  Tree { tokens, diagnostics: diagnose(links), links }
}

// What all three calls promise, however wrong the indentation is and whichever kinds are flat.
spec fn Tree.keeps_shared_rules<Token: Any, Kind: Key>(self, given: [Role<Kind>]) -> Bool {
  suits_roles(@links, given)
    and @points_at_unpaired_brackets(given)
    // Only balanced input has no diagnostics, and its brackets pair up as on a simple stack.
    and @diagnostics.is_empty() == is_balanced(given)
    and (if is_balanced(given) { @has_simple_pairs(given) } else { true })
    and if has_one_extra_closer(given) { @diagnostics.size == 1 } else { true }
}

// This is for the proofs in proved.stet.
internal spec fn Tree.shape(self) -> [Link] { @links }

// Whether every bracket has the partner that a simple stack gives it.
spec fn Tree.has_simple_pairs<Token: Any, Kind: Key>(self, given: [Role<Kind>]) -> Bool {
  given.size == @tokens.size and every at, role in given {
    if role is not :ordinary {
      @group_at(at) is some(group)
        and group.close() is some(close)
        and (at == group.open or at == close)
        and is_simple_pair(given, group.open, close)
    }
  }
}

// Whether a token is pointed at exactly if it's a bracket that has no partner.
spec fn Tree.points_at_unpaired_brackets<Token: Any, Kind: Key>(self, given: [Role<Kind>]) -> Bool {
  given.size == @tokens.size and every at, role in given {
    @diagnostics.any(diagnostic => diagnostic.points_at(at))
      == (role is not :ordinary and not @has_partner(at))
  }
}

spec fn Tree.has_partner(self, at: Size) -> Bool {
  @links.get(at) is some(:opener(:closed, _) | :closer(_))
}

spec fn is_in_order(diagnostics: [Diagnostic]) -> Bool {
  every i in 1..diagnostics.size { diagnostics[i - 1].position() < diagnostics[i].position() }
}

// Whether no token is pointed at by two diagnostics.
spec fn has_no_repeats(diagnostics: [Diagnostic]) -> Bool {
  every j in 0..diagnostics.size {
    every i in 0..j { not diagnostics[i].overlaps(diagnostics[j]) }
  }
}

fn diagnose(links: [Link]) -> List<Diagnostic> {
  proved require is_well_nested(links, links.size)

  claim result.size == links.count(link => is_fault(link))
  claim has_no_repeats(result)
  claim is_in_order(result) and every diagnostic in result { diagnostic.is_true_of(links) }
  claim every at, link in links {
    if is_fault(link) {
      any diagnostic in result { diagnostic.position() == at }
    }
  }

  claim every at, link in links {
    result.any(diagnostic => diagnostic.points_at(at)) == (is_fault(link) or link is :misfit(_))
  }

  var diagnostics = List<Diagnostic>()
  for at, link in links {
    invariant every diagnostic in diagnostics {
      diagnostic.position() < at and diagnostic.is_true_of(links)
    }

    match link {
      :opener(:unclosed, _) => diagnostics.push(:unclosed(at))
      :opener(:mismatched, end) => diagnostics.push(:mismatched(at, end - 1))
      :stray => diagnostics.push(:stray(at))
      :opener(:closed, _) | :closer(_) | :misfit(_) | :ordinary => {}
    }
  }

  diagnostics
}

// Gives back the tokens, in their order.
pub fn Tree.flatten(take self) -> List<Token> {
  claim identical(result, old @tokens)

  take @tokens
}

// Returns every group at every depth, in the order of their openers.
pub fn Tree.groups(self) -> List<Group> {
  claim every group in result { @group_at(group.open) == group }
  claim every at in 0..@tokens.size {
    if @group_at(at) is some(group) { result.has(group) }
  }

  claim every i in 1..result.size { result[i - 1].open < result[i].open }

  var groups = List<Group>()
  for open, link in @links {
    if link is :opener(ending, end) { groups.push(Group { open, end, ending }) }
  }

  groups
}

// Returns the group that the token at a position opens or closes. Returns none for a leaf, and for
// a position that has no token.
pub fn Tree.group_at(self, position: Int) -> Group? {
  claim match result {
    some(group) => group.is_in(@links) and (position == group.open or position == group.close())
    none => is_leaf(@links, position) or position < 0 or position >= @tokens.size
  }

  match try @links.get(position) {
    :opener(ending, end) => Group { open: position, end, ending }
    :closer(open) => Group { open, end: position + 1, ending: :closed }
    :ordinary | :misfit(_) | :stray => none
  }
}

// A leaf has its token's position. It's an ordinary token, or a closer that closes nothing.
pub type Node = leaf(Size) | group(Group)

// Returns the nodes that aren't inside any group.
pub fn Tree.roots(self) -> Nodes {
  claim result.at == 0 and result.stop == @tokens.size and result.links == @links

  Nodes { links: @links, at: 0, stop: @links.size }
}

// Returns the nodes that are directly inside one of this tree's groups, between its brackets.
pub fn Tree.children(self, group: Group) -> Nodes {
  require @group_at(group.open) == group

  claim result.at == group.open + 1 and result.links == @links
  claim result.stop == if group.ending == :closed { group.end - 1 } else { group.end }

  Nodes { links: @links, at: group.open + 1, stop: group.contents_end() }
}

// A run of siblings, in order. Each takes constant time, however much is inside it.
pub type Nodes { links: [Link], at: Size, stop: Size }
  claim is_well_nested(@links, @links.size) and @at <= @stop <= @links.size
  claim every at in @at..@stop {
    if @links[at] is :opener(_, end) { end <= @stop }
  }
  claim every at in @at..@stop {
    if @links[at] is :closer(open) { open >= @at }
  }

// This is for the proof in proved.stet.
internal spec fn Nodes.tokens_left(self) -> Int { @stop - @at }

pub Nodes is Iterator {
  fn next(edit self) -> Node? {
    // The nodes cover the run with no gap and no overlap.
    claim @stop == old @stop and @links == old @links
    claim match result {
      some(:leaf(at)) => at == old @at and @at == at + 1 and is_leaf(@links, at)
      some(:group(group)) => group.open == old @at and @at == group.end and group.is_in(@links)
      none => old @at == @stop and @at == @stop
    }

    at = @at
    if at >= @stop { return none }
    if @links[at] is :opener(ending, end) {
      @at = end
      return :group(Group { open: at, end, ending })
    }

    @at += 1
    :leaf(at)
  }
}

// A step of a walk. A group's brackets are part of its `:enter` and its `:leave`.
pub type Step = enter(Group) | leaf(Size) | leave(Group)

// Visits the whole tree in order, without recursion, so it's safe at any depth. Every group is both
// entered and left, even if its closer is missing.
pub fn Tree.walk(self) -> Walk { Walk { links: @links, at: 0, inside: [] } }

pub type Walk { links: [Link], at: Size, inside: List<Group> }
  claim is_well_nested(@links, @links.size) and @at <= @links.size
  claim every group in @inside {
    group.open < @at <= group.contents_end()
      and @links[group.open] == :opener(group.ending, group.end)
  }
  claim every j in 0..@inside.size {
    every i in 0..j { @inside[j].end <= @inside[i].contents_end() }
  }
  claim every at in @at..@links.size {
    if @links[at] is :closer(open) and open < @at {
      any group in @inside { group.open == open }
    }
  }

// These are for the proof in proved.stet.
internal spec fn Walk.tokens_left(self) -> Int { @links.size - @at }
internal spec fn Walk.position(self) -> Int { @at }
internal spec fn Walk.entered(self) -> [Group] { @inside }

pub Walk is Iterator {
  fn next(edit self) -> Step? {
    claim @links == old @links
    claim match result {
      some(:enter(group) | :leave(group)) => group.is_in(@links)
      some(:leaf(at)) => is_leaf(@links, at)
      none => @at == @links.size and @inside.is_empty()
    }

    at = @at
    if @inside.last() is some(group) and at == group.contents_end() {
      @at = group.end
      _ = @inside.pop()
      return :leave(group)
    }

    link = try @links.get(at)
    @at += 1
    :opener(ending, end) = link else return :leaf(at)
    entered = Group { open: at, end, ending }
    @inside.push(entered)
    :enter(entered)
  }
}
