// This file is only here for its proofs, and the package's users can't import it.

import ./token_trees { Role, Tree, nest }

// A generic function is proved for the types that it's given. Here each token is its own role, so
// the proofs cover every run of roles.
pub fn nest_numbers(take tokens: List<Role<Int>>) -> Tree<Role<Int>> {
  nest(tokens, token => token)
}
