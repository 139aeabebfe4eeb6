fn roles_of(text: Str) -> List<Role<Size>> {
  text.char_list().map(char => match char {
    '(' => :opens(0)
    ')' => :closes(0)
    '[' => :opens(1)
    ']' => :closes(1)
    else => :ordinary
  })
}

fn positions_of(is_found: [Bool]) -> List<Int> {
  List.filled_by(is_found.size, at => at).filter(at => is_found[at])
}

// Returns the positions of the intact groups' openers.
fn intact_in(text: Str) -> List<Int> { positions_of(find_intact_groups(roles_of(text))) }

fn sheltered_in(text: Str) -> List<Int> { positions_of(find_sheltered_closers(roles_of(text))) }

test "every group of balanced input is intact" {
  expect intact_in("") == []
  expect intact_in("(a[()])[]") == [0, 2, 3, 7]
}

test "a mistake spoils the groups around it, and no others" {
  expect intact_in("((a)") == [1]
  expect intact_in("((()]))[]") == [2, 7]
  expect intact_in(")([)]()") == [5]
}

test "an intact group shelters the closers of other kinds, at any depth" {
  expect sheltered_in("[((a))])") == [4, 5]
  expect sheltered_in("([()]())") == [3, 4]
}

test "a group shelters nothing of its own kind, nothing outside it, and nothing if it's spoiled" {
  expect sheltered_in(each("", "(())", "[]()[]", "[())]", "[()")) == []
}
