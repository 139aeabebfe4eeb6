fn tag_role(word: Str) -> Role<Str> {
  if word.strip_prefix("+") is some(name) { return :opens(name) }
  if word.strip_prefix("-") is some(name) { return :closes(name) }
  :ordinary
}

test "equal kinds share a number, whether they open or close" {
  numbered = number(["-b", "+a", "text", "+b", "-a"], tag_role)
  expect numbered.roles == [:closes(0), :opens(1), :ordinary, :opens(0), :closes(1)]
  expect numbered.kind_count == 2
}

test "each token is asked about once, in order" (tokens: List<u8>) {
  var asked = List<u8>()
  _ = number(tokens, token => {
    asked.push(token)
    Role<u8>.opens(token)
  })

  expect asked == tokens
}
