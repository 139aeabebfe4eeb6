// What the package knows about lines. A list called `starts` has an item for each token: the
// indentation of the line that it starts, or none if it doesn't start one.

pub type Indentation = Int where it >= 0

// The indentation of the line that a token is on. Before the first line's start, it's 0.
pub spec fn indentation_at(starts: [Indentation?], at: Int) -> Int {
  claim result >= 0

  if at < 0 or at >= starts.size { return 0 }
  starts[at] else indentation_at(starts, at - 1)
}
