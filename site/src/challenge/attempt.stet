// One challenge, from when it's picked until the player leaves it.
import ../history { History }
import ../island/pen { Pen }
import ../world { Order, Tempo, World, longest_frame }
import ./challenges { Challenge, Start }
import ./jam { Jam }
import ./plan { Plan }

pub type Stage = planning | running | finished

// The world's lanes are always those of the plan, so the player's strokes come here and not there.
// `jam` is from the last run that was finished. A skip plays a copy of the world, `ahead`, out of
// sight, since hats that changed so fast would flicker.
pub type Attempt {
  pub readonly challenge: Challenge,
  pub readonly plan: Plan,
  pub readonly world: World,
  pub readonly stage: Stage = :planning,
  pub readonly jam: Jam? = none,
  pub readonly ahead: World? = none,
  start: Start,
  pen: Pen = :lifted,
  past: History<Plan> = History(),
}

pub fn Attempt.new(challenge: Challenge, take plan: Plan = Plan()) -> Attempt {
  var world = World(1)
  start = challenge.start(world.isle)
  if not plan.fits(start.lanes) { panic("the plan isn't one for this challenge") }
  world.set_scene(start.hats, plan.lanes(start.lanes), challenge.picture)
  Attempt { challenge, plan, world, start }
}

// ## Planning

pub fn Attempt.can_undo(self) -> Bool { @stage == :planning and not @past.earlier.is_empty() }

pub fn Attempt.jam_to_show(self) -> Jam? {
  if @stage == :planning { @jam } else { none }
}

pub fn Attempt.obey(edit self, order: Order) {
  match order {
    :follow(place) => @world.follow(place)
    :gust(_) | :lay_out(_) | :gale => {}
    _ if @stage != :planning => {}
    :draw(stroke) => {
      moved = @pen.move(stroke, @world.isle)
      @change_plan(@plan.plus(moved.drawn, @start.lanes))
      @pen = moved.pen
    }
    :release => {
      @change_plan(@plan.plus(@pen.lanes_owed(@world.isle), @start.lanes))
      @pen = :lifted
      @past.end_change()
    }
    :cut(stroke) =>
      @change_plan(@plan.minus(stroke.lanes_cut(@world.isle, @world.town.lanes), @start.lanes))
    :end_change => @past.end_change()
    :undo => @lay_out(@past.go_back() else return)
  }
}

pub fn Attempt.clear(edit self) {
  if @stage != :planning { return }
  @past.end_change()
  @change_plan(Plan())
  @past.end_change()
}

fn Attempt.change_plan(edit self, take changed: Plan) {
  if changed == @plan { return }
  @past.remember(@plan)
  @lay_out(changed)
}

fn Attempt.lay_out(edit self, take plan: Plan) {
  @world.replace_lanes(plan.lanes(@start.lanes))
  @plan = plan
}

// ## Running

pub fn Attempt.can_run(self) -> Bool { @stage == :planning and @world.gap is none }

// A drag that's under way ends here, and what its pen was waiting to draw is dropped.
pub fn Attempt.run(edit self) {
  if not @can_run() { return }
  (@stage, @pen) = (:running, :lifted)
  @past.end_change()
  @world.count_in()
}

pub fn Attempt.try_again(edit self) {
  if @stage == :planning { return }
  @world.jump_to(@start.hats, 0, List.filled(@world.isle.population(), 0))
  (@stage, @ahead) = (:planning, none)
}

pub fn Attempt.step(edit self, seconds: F32, tempo: Tempo) {
  if @stage != :running or @ahead is not none { return @world.linger(seconds) }
  @world.step(seconds, tempo)
  if @world.phase == :festival { @finish() }
}

pub fn Attempt.can_skip(self) -> Bool { @stage == :running and @ahead is none }

pub fn Attempt.skip(edit self) {
  if @can_skip() { @ahead = @world }
}

// Plays a few beats of a skip. The page calls it as often as a frame has time for.
pub fn Attempt.hurry(edit self) {
  var ahead = @ahead.take() else return
  ahead.step(longest_frame, :gallop)
  if ahead.phase != :festival {
    @ahead = ahead
    return
  }

  @world.jump_to(ahead.town.hats, ahead.beats, ahead.swaps)
  @finish()
}

fn Attempt.finish(edit self) {
  (@stage, @jam) = (:finished, Jam(@world.swaps, @world.beats))
}

pub fn Attempt.score(self) -> Int? {
  if @stage == :finished { @world.beats } else { none }
}
