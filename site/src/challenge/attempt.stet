// One challenge, from when it's picked until the player leaves it.
import ../editor { Editor }
import ../orders { Order }
import ../rules/lanes { Pair, order_is_forgotten }
import ../rules/replay { Snapshot, has_one_score, is_score_of, opening }
import ../rules/walks { can_walk, connect_everyone }
import ../world/world { Tempo, World, longest_frame }
import ./challenges { Challenge, Setup }
import ./jam { Jam }
import ./plan { Plan, lays_what_it_adds }
import ./repairs { would_join_everyone }

pub type Stage = planning | running | finished

// The world's lanes are always those of the plan, which is what the player edits.
// `jam` is from the last run that was finished. A skip plays a copy of the world, `ahead`, out of
// sight, since hats that changed so fast would flicker. `needed` has the lanes that Start would
// have the carpenters build, and `repaired` counts those that they built for the latest run.
pub type Attempt {
  pub readonly challenge: Challenge,
  pub readonly plan: Plan,
  pub readonly world: World,
  pub readonly stage: Stage = :planning,
  pub readonly jam: Jam? = none,
  pub readonly ahead: World? = none,
  pub readonly repaired: Size = 0,
  needed: List<Pair>,
  setup: Setup,
  editor: Editor<Plan> = Editor(),
}
  claim @setup.lanes.neighbors == @world.isle.neighbors
  claim @setup.hats.count() == @world.isle.population()
  claim @setup.hats.worn_by[@world.isle.king] == @world.isle.baker
  // The lanes are those of a plan that's paid for, and so are any that Undo could bring back.
  claim @plan.is_laid_as(@world.town.lanes, @setup.lanes) and @plan.fits(@setup.lanes)
  claim every earlier in @editor.past.earlier { earlier.fits(@setup.lanes) }
  claim if @stage == :planning { @world.town.hats == @setup.hats and @world.beats == 0 }
  // The carpenters' list is never out of date, and a run never has anyone cut off.
  claim would_join_everyone(@needed, @world.town.lanes, @world.isle.king)
  claim every lane in @needed {
    @setup.lanes.are_neighbors(lane.a, lane.b) and not can_walk(@world.town.lanes, lane.a, lane.b)
  }
  claim @stage == :planning or connect_everyone(@world.town.lanes)
  // A run is bound for home, whether it's watched or skipped.
  claim if @stage == :running { is_on_its_way(@world, opening_of(@setup, @world)) }
  claim if @ahead is some(skipping) {
    @stage == :running
      and skipping.town.lanes == @world.town.lanes
      and is_on_its_way(skipping, opening_of(@setup, @world))
  }
  claim if @stage == :finished {
    @world.phase == :festival
      and @world.town.hats.are_all_home()
      and is_score_of(opening_of(@setup, @world), @world.beats)
  }

spec fn opening_of(setup: Setup, world: World) -> Snapshot? {
  opening(setup.hats, world.town.lanes, world.isle.king)
}

spec fn is_on_its_way(world: World, first: Snapshot?) -> Bool {
  world.is_sorting() and world.town.goal.are_all_home() and world.has_run_from(first)
}

pub fn Attempt.new(challenge: Challenge, take plan: Plan = Plan()) -> Attempt {
  var world = World(1)
  setup = challenge.setup(world.isle)
  if not plan.fits(setup.lanes) { panic("the plan isn't one for this challenge") }
  world.set_scene(setup.hats, plan.lanes(setup.lanes), challenge.picture)
  Attempt {
    needed: repairs.lanes_by_the_ripple(world.isle, world.town),
    challenge,
    plan,
    world,
    setup,
  }
}

// ## Planning

pub fn Attempt.can_undo(self) -> Bool { @stage == :planning and @editor.can_undo() }

pub fn Attempt.jam_to_show(self) -> Jam? {
  if @stage == :planning { @jam } else { none }
}

pub fn Attempt.obey(edit self, order: Order) {
  claim @stage == old @stage and @world.town.hats == old @world.town.hats
  claim if @stage != :planning or order is :gust(_) | :lay_out(_) | :gale {
    @world.town == old @world.town and identical((@plan, @editor.past), old (@plan, @editor.past))
  }

  match order {
    :follow(place) => @world.follow(place)
    :gust(_) | :lay_out(_) | :gale => {}
    :draw(_) | :cut(_) | :release | :end_change | :undo => if @stage == :planning {
      @edit_plan(order)
    }
  }
}

fn Attempt.edit_plan(edit self, order: Order) {
  proved require @stage == :planning

  changed = @editor.obey(
    order,
    @world,
    @plan,
    drawn => @plan.plus(drawn, @setup.lanes),
    cut => @plan.minus(cut, @setup.lanes),
  )
  @apply_plan(changed else return)
}

pub fn Attempt.clear(edit self) {
  claim if old @stage == :planning { @plan == Plan() } else { identical(self, old self) }

  if @stage == :planning { @change_plan_at_once(Plan()) }
}

fn Attempt.change_plan_at_once(edit self, take changed: Plan) {
  proved require @stage == :planning and changed.fits(@setup.lanes)
  claim @plan == changed and @is_one_change_from(old self)

  @apply_plan(@editor.change_at_once(@plan, changed) else return)
}

// If the plan has been altered, one Undo would bring back just the one that there was.
spec fn Attempt.is_one_change_from(self, before: Attempt) -> Bool {
  kept = before.editor.past.earlier[max(before.editor.past.earlier.size - 49, 0)..]
  not @editor.past.is_under_way
    and if @plan == before.plan {
      @editor.past.earlier == before.editor.past.earlier
    } else {
      @editor.past.earlier == kept + [before.plan]
    }
}

fn Attempt.apply_plan(edit self, take plan: Plan) {
  proved require @stage == :planning and plan.fits(@setup.lanes)

  @world.replace_lanes(plan.lanes(@setup.lanes))
  (@plan, @needed) = (plan, repairs.lanes_by_the_ripple(@world.isle, @world.town))
}

// ## Running

// The carpenters pay from the purse, since no plan may have more than thirty new lanes.
pub fn Attempt.can_start(self) -> Bool {
  @stage == :planning and @plan.can_afford(@needed, @setup.lanes)
}

// A drag that's under way ends here, and what its pen was waiting to draw is dropped.
pub fn Attempt.start(edit self) {
  claim if old @can_start() {
    @stage == :running and connect_everyone(@world.town.lanes)
  } else {
    identical(self, old self)
  }

  // The carpenters build their whole list and nothing else, cut nothing and move no hat.
  claim @world.town.hats == old @world.town.hats and @world.beats == old @world.beats
  claim if old @can_start() {
    @world.town.lanes.add_just(old @needed, old @world.town.lanes) and @repaired == old @needed.size
  }

  // If everyone is connected, Start works even with an empty purse, and builds nothing.
  claim if old @stage == :planning and connect_everyone(old @world.town.lanes) {
    @stage == :running and @repaired == 0 and @plan == old @plan
  }

  // Their whole visit is one change, which one Undo takes back.
  claim if old @can_start() { @is_one_change_from(old self) }

  if not @can_start() { return }
  @call_carpenters()
  @world.set_off()
  @editor.drop_pen()
  @stage = :running
}

fn Attempt.call_carpenters(edit self) {
  spec before = old self

  proved require @can_start()
  claim @stage == :planning and @setup == before.setup and @world.gap is none
  claim @world.town.lanes.add_just(before.needed, before.world.town.lanes)
  claim @repaired == before.needed.size and @is_one_change_from(before)
  claim if before.needed.is_empty() { @plan == before.plan }

  @repaired = @needed.size
  @change_plan_at_once(@plan.plus(@needed, @setup.lanes))
  proof lays_what_it_adds(
    (before.plan, @plan),
    (before.world.town.lanes, @world.town.lanes),
    before.needed,
    @setup.lanes,
  )
  prove repairs.has_all(@world.town.lanes, before.world.town.lanes, before.needed)
}

pub fn Attempt.try_again(edit self) {
  claim @stage == :planning
    and identical((@plan, @editor.past, @jam), old (@plan, @editor.past, @jam))

  if @stage == :planning { return }
  @world.jump_to(@setup.hats, 0, List.filled(@world.isle.population(), 0))
  (@stage, @ahead) = (:planning, none)
}

pub fn Attempt.step(edit self, seconds: F32, tempo: Tempo) {
  require 0 <= seconds <= longest_frame
  claim identical((@plan, @editor.past), old (@plan, @editor.past))

  // A run that's being watched loses no beat and no time, until it's finished.
  claim if old @can_skip() and @stage != :finished {
    due = (old @world).beats_due(seconds, tempo)
    @can_skip()
      and @world.phase == :sorting
      and @world.has_played(due, old @world)
      and if tempo != :paused and due == 0 {
        @world.progress == old @world.progress + seconds * tempo.beats_a_second
      }
  }

  claim if old @stage != :running { @stage == old @stage and @world.beats == old @world.beats }

  if @stage != :running or @ahead is not none { return @world.linger(seconds) }
  @world.step(seconds, tempo)
  if @world.phase == :festival {
    (@stage, @jam) = (:finished, Jam(@world.swaps, @world.beats))
  }
}

pub fn Attempt.can_skip(self) -> Bool { @stage == :running and @ahead is none }

pub fn Attempt.skip(edit self) {
  if @can_skip() { @ahead = @world }
}

// Plays a few beats of a skip. The page calls it as often as a frame has time for.
pub fn Attempt.hurry(edit self) {
  // So every skip ends.
  claim if old @ahead is some(before) {
    @stage == :finished
      or (@ahead is some(after) and after.town.work_left() < before.town.work_left())
  }

  var ahead = @ahead.take() else return
  prove (ahead.progress + longest_frame * Tempo.gallop.beats_a_second).to_int_clamped() > 0
  ahead.step(longest_frame, :gallop)
  if ahead.phase != :festival {
    @ahead = ahead
    return
  }

  @world.jump_to(ahead.town.hats, ahead.beats, ahead.swaps)
  (@stage, @jam) = (:finished, Jam(@world.swaps, @world.beats))
}

pub fn Attempt.score(self) -> Int? {
  if @stage == :finished { @world.beats } else { none }
}

// However the two were planned and played.
pub proof fn same_lanes_give_the_same_score(one: Attempt, other: Attempt) {
  require one.setup == other.setup and one.world.isle.king == other.world.isle.king
  require one.world.town.lanes.include(other.world.town.lanes)
  require other.world.town.lanes.include(one.world.town.lanes)
  require one.stage == :finished and other.stage == :finished
  claim one.score() == other.score()

  order_is_forgotten(one.world.town.lanes, other.world.town.lanes)
  has_one_score(opening_of(one.setup, one.world), one.world.beats, other.world.beats)
}
