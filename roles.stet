// What each token does, with the caller's kinds of bracket replaced by small numbers. The brackets
// are paired by those, so the code that pairs them isn't generic and never hashes a caller's kind.

pub type Role<Kind: Any> = opens(Kind) | closes(Kind) | ordinary

pub spec fn fits<Kind: Key>(opener: Role<Kind>, closer: Role<Kind>) -> Bool {
  opener is :opens(opened) and closer is :closes(closed) and opened == closed
}

pub spec fn is_same_kind<Kind: Key>(a: Role<Kind>, b: Role<Kind>) -> Bool {
  a is :opens(first) | :closes(first) and b is :opens(second) | :closes(second) and first == second
}

// One role for each token. The kinds are numbered from 0, in the order that they first appear.
pub type Numbered { pub readonly roles: List<Role<Size>>, pub readonly kind_count: Size }
  claim every role in @roles {
    if role is :opens(kind) | :closes(kind) { kind < @kind_count }
  }

pub fn number<Token: Any, Kind: Key>(
  tokens: [Token],
  role_of: fn(Token) -> Role<Kind>,
) -> Numbered {
  claim is_renaming(tokens.map(role_of), result.roles)

  var numbers = Map<Kind, Size>(), roles = List<Role<Size>>()
  for done, token in tokens {
    invariant roles.size == done
    invariant every _, number in numbers { number < numbers.size }
    invariant every a, m in numbers {
      every b, n in numbers { (a == b) == (m == n) }
    }

    invariant every at in 0..done {
      match role_of(tokens[at]) {
        :opens(kind) => roles[at] is :opens(n) and numbers.get(kind) == n
        :closes(kind) => roles[at] is :closes(n) and numbers.get(kind) == n
        :ordinary => roles[at] is :ordinary
      }
    }

    roles.push(match role_of(token) {
      :opens(kind) => :opens(number_of(edit numbers, kind))
      :closes(kind) => :closes(number_of(edit numbers, kind))
      :ordinary => :ordinary
    })
  }

  Numbered { roles, kind_count: numbers.size }
}

// This is inline so that a program which nests in several ways doesn't make any of them slower.
inline fn number_of<Kind: Key>(edit numbers: Map<Kind, Size>, take kind: Kind) -> Size {
  if numbers.get(kind) is some(known) { return known }
  fresh = numbers.size
  numbers.put(kind, fresh)
  fresh
}

// Whether two runs of roles differ only in what their kinds are called.
pub spec fn is_renaming<A: Key, B: Key>(before: [Role<A>], after: [Role<B>]) -> Bool {
  before.size == after.size
    and (every at in 0..before.size {
      (before[at] is :opens(_)) == (after[at] is :opens(_))
        and (before[at] is :closes(_)) == (after[at] is :closes(_))
    })
    and every i in 0..before.size {
      every j in 0..before.size {
        is_same_kind(before[i], before[j]) == is_same_kind(after[i], after[j])
      }
    }
}
