// One challenge, from when it's picked until the player leaves it.
import ../history { History }
import ../island/pen { Pen }
import ../world { Order, World }
import ./challenges { Challenge, Start }
import ./plan { Plan }

// The world's lanes are always those of the plan, so the player's strokes come here and not there.
pub type Attempt {
  pub readonly challenge: Challenge,
  pub readonly plan: Plan,
  pub readonly world: World,
  start: Start,
  pen: Pen = :lifted,
  past: History<Plan> = History(),
}

pub fn Attempt.new(challenge: Challenge, take plan: Plan = Plan {}) -> Attempt {
  var world = World(1)
  start = challenge.start(world.isle)
  if not plan.fits(start.lanes) { panic("the plan isn't one for this challenge") }
  world.set_scene(start.hats, plan.lanes(start.lanes), challenge.picture)
  Attempt { challenge, plan, world, start }
}

// ## Planning

pub fn Attempt.can_undo(self) -> Bool { not @past.earlier.is_empty() }

pub fn Attempt.obey(edit self, order: Order) {
  match order {
    :follow(place) => @world.follow(place)
    :gust(_) | :lay_out(_) | :gale => {}
    :draw(stroke) => {
      moved = @pen.move(stroke, @world.isle)
      @change_plan(@plan.plus(moved.drawn, @start.lanes))
      @pen = moved.pen
    }
    :release => {
      @change_plan(@plan.plus(@pen.lanes_owed(@world.isle), @start.lanes))
      @pen = :lifted
      @past.end_change()
    }
    :cut(stroke) =>
      @change_plan(@plan.minus(stroke.lanes_cut(@world.isle, @world.town.lanes), @start.lanes))
    :end_change => @past.end_change()
    :undo => @lay_out(@past.go_back() else return)
  }
}

pub fn Attempt.clear(edit self) {
  @past.end_change()
  @change_plan(Plan {})
  @past.end_change()
}

fn Attempt.change_plan(edit self, take changed: Plan) {
  if changed == @plan { return }
  @past.remember(@plan)
  @lay_out(changed)
}

fn Attempt.lay_out(edit self, take plan: Plan) {
  @world.replace_lanes(plan.lanes(@start.lanes))
  @plan = plan
}

// ## Time

pub fn Attempt.step(edit self, seconds: F32) { @world.linger(seconds) }
