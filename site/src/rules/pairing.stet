// Picking the pairs who swap on one beat.
import ./hats { Hats, Person }
import ./lanes { Pair }

pub spec fn takes_part(person: Person, pair: Pair) -> Bool { pair.a == person or pair.b == person }

// Nobody takes part in two of these pairs.
pub spec fn are_apart(pairs: [Pair]) -> Bool {
  every later in 0..pairs.size {
    every earlier in 0..later {
      not takes_part(pairs[later].a, pairs[earlier])
        and not takes_part(pairs[later].b, pairs[earlier])
    }
  }
}

// The two in each pair have each other's hats, and everyone else has the hat that they had.
pub spec fn have_swapped(pairs: [Pair], before: Hats, after: Hats) -> Bool {
  after.count() == before.count()
    and (every pair in pairs {
      max(pair.a, pair.b) < after.count()
        and after.worn_by[pair.a] == before.worn_by[pair.b]
        and after.worn_by[pair.b] == before.worn_by[pair.a]
    })
    and (every person in 0..after.count() {
      if every pair in pairs { not takes_part(person, pair) } {
        after.worn_by[person] == before.worn_by[person]
      }
    })
}

// Grants each wish in turn, unless one of its two people is already swapping.
pub fn grant(wishes: [Pair], population: Size) -> List<Pair> {
  proved require every wish in wishes { max(wish.a, wish.b) < population }
  claim are_apart(result)
  claim every pair in result { wishes.has(pair) }
  claim result.first() == wishes.first()

  var granted = List<Pair>(), is_busy = List.filled(population, false)
  for heard, wish in wishes {
    invariant every pair in granted { wishes.has(pair) and is_busy[pair.a] and is_busy[pair.b] }
    invariant heard > 0 or every flag in is_busy { not flag }

    if is_busy[wish.a] or is_busy[wish.b] { continue }
    is_busy[wish.a] = true
    is_busy[wish.b] = true
    granted.push(wish)
  }

  granted
}

pub fn swap_all(edit hats: Hats, pairs: [Pair]) {
  proved require are_apart(pairs) and every pair in pairs { max(pair.a, pair.b) < hats.count() }
  claim have_swapped(pairs, old hats, hats)

  for pair in pairs { hats.swap(pair.a, pair.b) }
}
