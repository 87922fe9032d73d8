// Each challenge's best run, and which saved entries can be believed.
import json { Json }
import ../island/gaps { worst_gap }
import ../island/island { Island }
import ../rules/routes { Routes }
import ./challenges { Challenge }
import ./plan { Plan }

pub data Best { score: Int, plan: Plan } where score > 0
pub Best is Json { is_saved = true }

// It's none if the text is damaged, or if no run could have been started with its plan.
pub fn Best.read(text: Str, challenge: Challenge) -> Best? {
  claim if result is some(best) { best.plan.fits(challenge.setup(Island()).lanes) }

  saved = try json.try_decode<Best>(text)
  isle = Island()
  starting = challenge.setup(isle).lanes
  if not saved.plan.fits(starting) { return none }
  routes = Routes.grow(saved.plan.lanes(starting), isle.king)
  if worst_gap(isle, routes) is none { saved } else { none }
}

pub type Bests { pub readonly all: Map<Challenge, Best> }

pub fn Bests.new() -> Bests { Bests { all: Map() } }

// Returns true if this is the new best.
pub fn Bests.offer(edit self, challenge: Challenge, take run: Best) -> Bool {
  claim result == ((old @all).get(challenge) is none or run.score < (old @all)[challenge].score)
  claim if result { @all.get(challenge) == run } else { identical(self, old self) }

  // No best is lost or gets worse, and the other challenges' are left alone.
  claim every other, was in old @all {
    @all.get(other) is some(now) and (now == was or (other == challenge and now.score < was.score))
  }

  if @all.get(challenge) is some(best) and best.score <= run.score { return false }
  @all[challenge] = run
  true
}
