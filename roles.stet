// What each token does, with the caller's kinds of bracket replaced by small numbers. The rest of
// the package works on those, so it hashes each bracket only once and isn't generic.

pub type Role<Kind: Any> = opens(Kind) | closes(Kind) | ordinary

// One role for each token. The kinds are numbered from 0, in the order that they first appear.
pub data Numbered { roles: List<Role<Size>>, kind_count: Size }

pub fn number<Token: Any, Kind: Key>(
  tokens: [Token],
  role_of: fn(Token) -> Role<Kind>,
) -> Numbered {
  var numbers = Map<Kind, Size>(), roles = List<Role<Size>>()
  for token in tokens {
    roles.push(match role_of(token) {
      :opens(kind) => :opens(number_of(edit numbers, kind))
      :closes(kind) => :closes(number_of(edit numbers, kind))
      :ordinary => :ordinary
    })
  }

  Numbered { roles, kind_count: numbers.size }
}

fn number_of<Kind: Key>(edit numbers: Map<Kind, Size>, take kind: Kind) -> Size {
  if numbers.get(kind) is some(known) { return known }
  fresh = numbers.size
  numbers.put(kind, fresh)
  fresh
}
