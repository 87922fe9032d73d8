// Each challenge's best run, and which saved entries can be believed.
import json { Json }
import ../island/gaps { worst_gap }
import ../island/island { Island }
import ../rules/routes { Routes }
import ./challenges { Challenge }
import ./plan { Plan }

pub data Best { score: Int, plan: Plan } where score > 0
pub Best is Json { is_saved = true }

// It's none if the text is damaged, or if no run could have been started with its plan.
pub fn Best.read(text: Str, challenge: Challenge) -> Best? {
  saved = try json.try_decode<Best>(text)
  isle = Island()
  start = challenge.start(isle).lanes
  if not saved.plan.fits(start) { return none }
  routes = Routes.grow(saved.plan.lanes(start), isle.king)
  if worst_gap(isle, routes) is none { saved } else { none }
}

pub type Bests { pub readonly all: Map<Challenge, Best> }

pub fn Bests.new() -> Bests { Bests { all: Map() } }

// Returns true if this is the new best.
pub fn Bests.offer(edit self, challenge: Challenge, take run: Best) -> Bool {
  if @all.get(challenge) is some(best) and best.score <= run.score { return false }
  @all[challenge] = run
  true
}
