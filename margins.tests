type Small = Int where 0 <= it <= 2
type Change = push(Small, Small) | drop(Small)

test "the indexes find what a search of the stack finds" (changes: List<Change>) {
  var margins = Margins(3), stack = List<Margin>()
  for change in changes {
    match change {
      :push(kind, indentation) => {
        margins.push(Margin { kind, indentation })
        expect margins.groups.last()?.rank == stack.count(outer => outer.kind == kind)
        stack.push(Margin { kind, indentation })
      }
      :drop(count) => {
        stack.truncate(max(stack.size - count, 0))
        margins.truncate(stack.size)
      }
    }

    expect margins.groups.map(group => group.margin) == stack
    for kind in 0..3 {
      expect margins.nearest_of(kind) == stack.find_last_where(outer => outer.kind == kind)
      for indentation in 0..3 {
        margin = Margin { kind, indentation }
        expect margins.nearest_at(margin) == stack.find_last_where(outer => outer == margin)
      }
    }
  }
}
