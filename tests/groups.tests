import token_trees { Group, Role, nest }
import ./helpers { tree_of }

test "balanced brackets make closed groups, outermost first" {
  expect tree_of("a(b[]c)<>").groups() == [
    Group { open: 1, end: 7, ending: :closed },
    Group { open: 3, end: 5, ending: :closed },
    Group { open: 7, end: 9, ending: :closed },
  ]
}

test "input with no opener has no group" {
  expect tree_of(each("", "abc", ")", "a])")).groups().is_empty()
}

test "a group that's still open runs to the end, and has no closer" {
  groups = tree_of("(a[()b").groups()
  expect groups.map(group => (group.open, group.end)) == [(0, 6), (2, 6), (3, 5)]
  expect groups.map(group => group.close()) == [none, none, some(4)]
}

test "either bracket finds its group, and nothing else does" {
  tree = tree_of("(a)]")
  expect tree.group_at(each(0, 2)) == Group { open: 0, end: 3, ending: :closed }
  expect tree.group_at(each(-1, 1, 3, 4, Int.min_value(), Int.max_value())) is none
}

test "flattening gives back the input" (text: Text) {
  expect tree_of(text).flatten() == text.char_list()
}

test "tokens and kinds may borrow from the source" {
  source = "+load +read -read -load"
  tree = nest(source.words().list(), word => {
    if word.starts_with("+") { Role<Str>.opens(word[1..]) } else { Role<Str>.closes(word[1..]) }
  })

  expect tree.groups().map(group => group.close()) == [some(3), some(2)]
}

unique type Ticket { number: Int }

test "tokens needn't be copyable" {
  tree = nest([Ticket { number: 7 }], ticket => Role<Int>.opens(ticket.number))
  expect tree.flatten()[0].number == 7
}
