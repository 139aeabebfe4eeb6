// What the package knows about lines. A list called `starts` has an item for each token: the
// indentation of the line that it starts, or none if it doesn't start one.

pub type Indentation = Int where it >= 0
