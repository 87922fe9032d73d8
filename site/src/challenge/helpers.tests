// For tests that play a challenge without a page.
import ../helpers { drag, marked_bridge, ring, tap }
import ../island/island { Island }
import ../island/strokes { Stroke, stroke_along }
import ../report { Report }
import ../rules/hats { Person }
import ../rules/lanes { Pair }
import ./attempt { Attempt }
import ./challenges { Challenge }
import ./plan { Plan }

pub fn tap_lane(edit attempt: Attempt, lane: Pair) {
  site = stroke_along(lane, attempt.world.isle)
  tap(edit attempt, :draw, site.from.mix(site.to, 0.5))
}

pub fn with_ring_and_bridge() -> Attempt {
  var attempt = Attempt(:lost_bridge)
  drag(edit attempt, :draw, ring())
  tap(edit attempt, :draw, marked_bridge)
  attempt
}

// Narrow bridges with the rest of its lanes cut. Without these, the ripple would mark more bridges
// than the purse could pay for.
pub fn only_the_canal_banks() -> Plan {
  isle = Island()
  starting = Challenge.narrow_bridges.setup(isle).lanes
  inland =
    starting.all().filter(lane => [lane.a, lane.b].any(end => isle.bridges_from(end).is_empty()))
  Plan().minus(inland, starting)
}

// Starts if it hasn't yet, and returns the score.
pub fn watch_to_the_end(edit attempt: Attempt) -> Int {
  attempt.start()
  while attempt.stage == :running { attempt.step(0.25, :gallop) }
  attempt.score() else panic("the run didn't start")
}

// The people are listed in rising order, as a plan names its lanes.
pub fn street_through(people: [Person]) -> Set<Pair> {
  Set.of(List.filled_by(people.size - 1, k => Pair { a: people[k], b: people[k + 1] }))
}

pub fn lanes_and_purse(attempt: Attempt) -> (Int, Int) {
  (attempt.world.town.lanes.all().size, attempt.plan.purse())
}

pub fn news_of(attempt: Attempt) -> Report { Report.of(:challenge(attempt)) }
