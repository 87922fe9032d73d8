// A run that's left alone, as a function of the hats and the lanes that it begins with. Nothing
// here knows of frames, tempos, pauses or skips, so none of them can alter a score. It's only for
// claims.
import ./hats { Hats, Person }
import ./lanes { Lanes }
import ./signposts { Signposts }
import ./town { Town }
import ./traffic

// All that the next beat depends on.
pub type Snapshot { pub readonly town: Town, pub readonly signs: Signposts }
  claim @signs.fit(@town.routes, @town.lanes)

// It's optional since, to a proof, a call might not return.
pub fn opening(hats: Hats, lanes: Lanes, king: Person) -> Snapshot? {
  town = Town(hats, lanes, king)
  Snapshot { signs: Signposts(town), town }
}

pub fn after_a_beat(now: Snapshot) -> Snapshot? {
  if now.town.is_at_rest() { return none }
  var town = now.town
  _ = town.beat(traffic.wishes(now.town, now.signs))
  Snapshot { town, signs: now.signs }
}

// The run after this many beats, or none if it came to rest sooner.
pub spec fn replay(first: Snapshot?, beats: Int) -> Snapshot? {
  decreases beats

  if beats <= 0 { first } else { after_a_beat(try replay(first, beats - 1)) }
}

// The run comes to rest on just this beat.
pub spec fn is_score_of(first: Snapshot?, score: Int) -> Bool {
  score >= 0 and replay(first, score) is some(last) and last.town.is_at_rest()
}

pub proof fn has_one_score(first: Snapshot?, score: Int, other: Int) {
  require is_score_of(first, score) and is_score_of(first, other)
  claim score == other

  if score != other { goes_no_further(first, min(score, other), max(score, other)) }
}

proof fn goes_no_further(first: Snapshot?, score: Int, later: Int) {
  require is_score_of(first, score) and later > score
  claim replay(first, later) is none
  decreases later

  if later > score + 1 { goes_no_further(first, score, later - 1) }
}
