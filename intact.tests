// Returns the positions of the intact groups' openers.
fn intact_in(text: Str) -> List<Int> {
  roles: List<Role<Size>> = text.char_list().map(char => match char {
    '(' => :opens(0)
    ')' => :closes(0)
    '[' => :opens(1)
    ']' => :closes(1)
    else => :ordinary
  })

  is_intact = find_intact_groups(roles)
  List.filled_by(text.size, at => at).filter(at => is_intact[at])
}

test "every group of balanced input is intact" {
  expect intact_in("") == []
  expect intact_in("(a[()])[]") == [0, 2, 3, 7]
}

test "a mistake spoils the groups around it, and no others" {
  expect intact_in("((a)") == [1]
  expect intact_in("((()]))[]") == [2, 7]
  expect intact_in(")([)]()") == [5]
}
