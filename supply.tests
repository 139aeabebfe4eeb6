import ./roles { Role, number }

test "a closer counts only if no opener ahead will take it" {
  // This is `( ) ) ] (`.
  roles: List<Role<Size>> = [:opens(0), :closes(0), :closes(0), :closes(1), :opens(0)]
  var supply = Supply(number(roles, role => role))
  var seen: List<(Size, Size)> = [(supply.closers_left(0), supply.closers_left(1))]
  for at, kind in [0, 0, 0, 1, 0] {
    supply.pass(at, kind)
    seen.push((supply.closers_left(0), supply.closers_left(1)))
  }

  expect seen == [(1, 1), (2, 1), (1, 1), (0, 1), (0, 0), (0, 0)]
}
