// Nests a flat run of tokens into a tree of bracketed groups, even when the brackets are wrong.
//
// This file has the three calls that build a tree, and tree/ has the ways to read one.
//
// A position is an index into the tokens, counting from 0.

pub module

must not panic

part tree/diagnostics, tree/reading

import ./dedents
import ./lines
import ./nesting
import ./roles
import ./shape { Link, is_fault, is_never_cut_early, is_well_nested, suits_roles }
import ./specs/balance {
  has_one_extra_closer, is_balanced, is_simple_pair, simple_stack_ignores_names,
}
import ./specs/flat_rules {
  adopts_no_sibling, balanced_input_is_kept, closes_by_flat_rule, ends_by_flat_rule, flat_brackets,
  flat_rule_ignores_names, flat_rule_keeps_stretches, flat_rule_makes_siblings,
  flat_rule_wastes_no_closer, has_flat_opener, no_flat_kinds_leave_the_table, wastes_no_flat_closer,
}
import ./specs/indentation_rules {
  follows_indentation, indentation_blames_one_closer, indentation_ignores_names,
  indentation_keeps_stretches, is_cut_only_at_dedents, keeps_lined_up_stretches,
  no_lines_leave_the_table, swallows_no_dedent,
}
import ./specs/recovery_rules {
  follows_table, keeps_balanced_stretches, stretches_leave_one_fault, table_ignores_names,
  table_keeps_stretches,
}

// What a token does: `:opens(kind)`, `:closes(kind)` or `:ordinary`. A closer fits an opener if
// their kinds are equal.
pub type Role<Kind: Any> = roles.Role<Kind>

// How far a line is indented, in any unit.
pub type Indentation = lines.Indentation

// How a group ends:
// - `:closed`: its last token is a closer of its own kind.
// - `:unclosed`: its closer is missing.
// - `:mismatched`: its closer is missing, and its last child is a leaf that's a closer of another
//   kind, which was probably meant for it.
pub type Ending = shape.Ending

// Builds the tree. It calls `role_of` once for each token, in order.
pub fn nest<Token: Any, Kind: Key>(
  take tokens: List<Token>,
  role_of: fn(Token) -> Role<Kind>,
) -> Tree<Token> {
  spec given = (old tokens).map(role_of)

  claim identical(result.tokens, old tokens)
  claim result.keeps_shared_rules(given)

  // Each closer closes a group, is mismatched or is stray, as README.md's recovery table says.
  claim follows_table(result.links, given)
  claim is_never_cut_early(result.links, given.size)

  // A mistake never spoils a balanced stretch of the input.
  claim keeps_balanced_stretches(result.links, given)

  numbered = roles.number(tokens, role_of)
  proof simple_stack_ignores_names(given, numbered.roles)

  links = nesting.link(numbered)
  proof table_ignores_names(links, given, numbered.roles)
  proof table_keeps_stretches(links, given)
  proof if has_one_extra_closer(given) { stretches_leave_one_fault(links, given) }
  Tree { tokens, diagnostics: diagnose(links), links }
}

// Builds the tree as `nest` does, but lets the indentation guide the repairs. `indentation_of`
// returns the indentation of the line that a token starts, or none if it doesn't start one. It
// calls `role_of` once for each token, in order, and only then does the same with `indentation_of`.
pub fn nest_by_indentation<Token: Any, Kind: Key>(
  take tokens: List<Token>,
  role_of: fn(Token) -> Role<Kind>,
  indentation_of: fn(Token) -> Indentation?,
) -> Tree<Token> {
  spec given = (old tokens).map(role_of)
  spec given_starts = (old tokens).map(indentation_of)

  claim identical(result.tokens, old tokens)
  claim result.keeps_shared_rules(given)

  // Each closer is treated, and each unclosed group ends, as README.md's rules say.
  claim follows_indentation(result.links, given, given_starts)
  claim swallows_no_dedent(result.links, given_starts, given.size)
  claim is_cut_only_at_dedents(result.links, given_starts)

  // A mistake never spoils a balanced stretch whose closers line up.
  claim keeps_lined_up_stretches(result.links, given, given_starts)

  // If no token starts a line, it does as `nest` does.
  claim if given_starts.all(start => start is none) {
    follows_table(result.links, given) and is_never_cut_early(result.links, given.size)
  }

  numbered = roles.number(tokens, role_of)
  starts = tokens.map(indentation_of)
  proof simple_stack_ignores_names(given, numbered.roles)

  var links = nesting.link_by_indentation(numbered, starts)
  dedents.end_unclosed_groups(edit links, starts)
  proof indentation_ignores_names(links, given, numbered.roles, starts)
  proof indentation_keeps_stretches(links, given, starts)
  proof if has_one_extra_closer(given) { indentation_blames_one_closer(links, given, starts) }
  proof if starts.all(start => start is none) { no_lines_leave_the_table(links, given, starts) }
  Tree { tokens, diagnostics: diagnose(links), links }
}

// Builds the tree as `nest` does, but the kinds in `flat_kinds` don't nest in themselves. An opener
// of one ends the open group of its kind, unclosed, unless that would break up a group whose span
// is balanced. A closer of one always closes the nearest open group of its kind, if there is one.
// It calls `role_of` once for each token, in order.
pub fn nest_with_flat_kinds<Token: Any, Kind: Key + Copy>(
  take tokens: List<Token>,
  role_of: fn(Token) -> Role<Kind>,
  flat_kinds: [Kind],
) -> Tree<Token> {
  spec given = (old tokens).map(role_of)
  spec given_flat = flat_brackets(given, flat_kinds)

  claim identical(result.tokens, old tokens)
  claim result.keeps_shared_rules(given)

  // Each closer is treated, and each group ends, as README.md's table and its rules for flat kinds
  // say.
  claim closes_by_flat_rule(result.links, given, given_flat)
  claim ends_by_flat_rule(result.links, given, given_flat)

  // A mistake never spoils a balanced stretch, and a flat kind's groups and closers go where they
  // belong.
  claim keeps_balanced_stretches(result.links, given)
  claim adopts_no_sibling(result.links, given, flat_kinds)
  claim wastes_no_flat_closer(result.links, given, flat_kinds)

  // If no token opens a flat kind, it does as `nest` does.
  claim if not has_flat_opener(given, given_flat) {
    follows_table(result.links, given) and is_never_cut_early(result.links, given.size)
  }

  // `role_of` may be asked only once about each token, so its answers are kept for two uses.
  // They're roles already, which is why numbering them needs only `role => role`.
  answers = tokens.map(role_of)
  numbered = roles.number(answers, role => role)
  is_flat = nesting.find_flat_brackets(answers, flat_kinds)
  proof simple_stack_ignores_names(given, numbered.roles)

  links = nesting.link_with_flat_kinds(numbered, is_flat)
  proof flat_rule_ignores_names(links, given, numbered.roles, is_flat)
  proof flat_rule_keeps_stretches(links, given, is_flat)
  proof if has_one_extra_closer(given) { stretches_leave_one_fault(links, given) }
  proof if is_balanced(given) { balanced_input_is_kept(links, given) }
  proof flat_rule_makes_siblings(links, given, flat_kinds, is_flat)
  proof flat_rule_wastes_no_closer(links, given, flat_kinds, is_flat)
  proof if not has_flat_opener(given, is_flat) {
    no_flat_kinds_leave_the_table(links, given, flat_kinds, is_flat)
  }

  Tree { tokens, diagnostics: diagnose(links), links }
}

pub type Tree<Token: Any> {
  pub readonly tokens: List<Token>,
  pub readonly diagnostics: List<Diagnostic>,  // These are in order of position.
  links: List<Link>,
}
  claim @links.size == @tokens.size and is_well_nested(@links, @links.size)
  claim every diagnostic in @diagnostics { diagnostic.is_true_of(@links) }
  claim is_in_order(@diagnostics) and has_no_repeats(@diagnostics)

// What all three calls promise, however wrong the indentation is and whichever kinds are flat.
// Keeping the tokens isn't in here, since that holds even for a `role_of` that keeps state.
spec fn Tree.keeps_shared_rules<Token: Any, Kind: Key>(self, given: [Role<Kind>]) -> Bool {
  suits_roles(@links, given)
    and @points_at_unpaired_brackets(given)
    // Only balanced input has no diagnostics, and its brackets pair up as on a simple stack.
    and @diagnostics.is_empty() == is_balanced(given)
    and (if is_balanced(given) { @has_simple_pairs(given) } else { true })
    and if has_one_extra_closer(given) { @diagnostics.size == 1 } else { true }
}

// Whether every bracket has the partner that a simple stack gives it.
spec fn Tree.has_simple_pairs<Token: Any, Kind: Key>(self, given: [Role<Kind>]) -> Bool {
  given.size == @tokens.size and every at, role in given {
    if role is not :ordinary {
      @group_at(at) is some(group)
        and group.close() is some(close)
        and (at == group.open or at == close)
        and is_simple_pair(given, group.open, close)
    }
  }
}

// Whether a token is pointed at exactly if it's a bracket that has no partner.
spec fn Tree.points_at_unpaired_brackets<Token: Any, Kind: Key>(self, given: [Role<Kind>]) -> Bool {
  given.size == @tokens.size and every at, role in given {
    @diagnostics.any(diagnostic => diagnostic.points_at(at))
      == (role is not :ordinary and not @has_partner(at))
  }
}

spec fn Tree.has_partner(self, at: Size) -> Bool {
  @links.get(at) is some(:opener(:closed, _) | :closer(_))
}

// This is for the proofs in proved.stet.
internal spec fn Tree.shape(self) -> [Link] { @links }
