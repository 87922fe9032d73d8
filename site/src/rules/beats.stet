// What a beat may do, as it looks from above. This speaks only of where the hats were and where
// they are, so it doesn't matter who picked the pairs, or how many times.
import ./hats { Hats }
import ./lanes { Lanes, Pair }
import ./pairing { have_swapped, takes_part }

// Each person has kept their hat, or has traded it with someone who's one lane away.
pub spec fn is_one_beat(lanes: Lanes, before: Hats, after: Hats) -> Bool {
  opaque

  after.count() == before.count() and every person, hat in after.worn_by {
    giver = before.wearer_of[hat]
    giver == person
      or (lanes.join(giver, person) and after.worn_by[giver] == before.worn_by[person])
  }
}

// The hats have gone from one place to the other in just this many beats, and in no other way.
pub spec fn are_beats_apart(lanes: Lanes, before: Hats, after: Hats, count: Int) -> Bool {
  decreases count

  if count <= 0 { return count == 0 and after == before }
  any previous: Hats {
    is_one_beat(lanes, previous, after) and are_beats_apart(lanes, before, previous, count - 1)
  }
}

pub proof fn swaps_make_a_beat(lanes: Lanes, pairs: [Pair], before: Hats, after: Hats) {
  require have_swapped(pairs, before, after)
  require every pair in pairs { lanes.join(pair.a, pair.b) }
  claim is_one_beat(lanes, before, after)
}
