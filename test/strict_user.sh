#!/bin/sh
# Releases a program that says `must not panic`, which covers the packages that it calls. The
# package's own `claim never panics` doesn't show that such a program can use it.
set -eu

package=$PWD
work=$(mktemp -d)
trap 'rm -rf "$work"' EXIT

cd "$work"
stet new app tool empty > /dev/null
cd app
stet add "$package" me/token_trees

cat > src/main.stet <<'END'
must not panic

import me/token_trees { Indentation, Role, Tree, nest, nest_by_indentation, nest_with_flat_kinds }

fn role_of(token: Char) -> Role<Char> {
  match token {
    '(' | '[' => :opens(token)
    ')' => :closes('(')
    ']' => :closes('[')
    else => :ordinary
  }
}

// This knows only the tree's type, and not the call that built it.
fn show(tree: Tree<Char>) {
  for node in tree.roots() {
    if node is :leaf(at) { Console.print("root {tree.tokens[at]}") }
  }

  for group in tree.groups() {
    Console.print("group {tree.tokens[group.open]} to {tree.tokens[group.end - 1]}")
    for node in tree.children(group) {
      if node is :leaf(at) { Console.print("child {tree.tokens[at]}") }
    }
  }

  for step in tree.walk() {
    if step is :leaf(at) { Console.print("leaf {tree.tokens[at]}") }
  }

  for diagnostic in tree.diagnostics {
    Console.print(match diagnostic {
      :unclosed(open) => "unclosed {tree.tokens[open]}"
      :stray(close) => "stray {tree.tokens[close]}"
      :mismatched(open, close) => "mismatched {tree.tokens[open]} and {tree.tokens[close]}"
    })
  }
}

fn indentation_of(token: Char) -> Indentation? { if token == 'b' { 0 } else { none } }

fn main() {
  show(nest(")(a][".char_list(), role_of))
  show(nest_by_indentation("(ab".char_list(), role_of, indentation_of))
  show(nest_with_flat_kinds("([()".char_list(), role_of, ['(']))
}
END

stet release
out/main > "$work/printed"
diff -u - "$work/printed" <<'END'
root )
group ( to ]
child a
child ]
group [ to [
leaf )
leaf a
leaf ]
stray )
mismatched ( and ]
unclosed [
root b
group ( to a
child a
leaf a
leaf b
unclosed (
group ( to [
group [ to [
group ( to )
unclosed (
unclosed [
END
