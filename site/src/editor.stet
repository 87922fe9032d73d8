// Draw, Cut and Undo, for either kind of play. What's edited is a T, which is the lanes themselves
// in free play, and the plan in a challenge. Its owner keeps it, and is handed each new one.
import ./history { History }
import ./island/pen { Pen }
import ./orders { Order }
import ./rules/lanes { Pair }
import ./world/world { World }

pub type Editor<T: Owned> { pub readonly pen: Pen, pub readonly past: History<T> }

pub fn Editor.new<T: Owned>() -> Editor<T> { Editor { pen: :lifted, past: History() } }

pub fn Editor.can_undo(self) -> Bool { not @past.earlier.is_empty() }

// Returns what takes the place of `now`, if anything does. `plus` and `minus` say what it would be
// with some lanes drawn or cut.
pub fn Editor.obey<T: Copy + Equal + Owned>(
  edit self,
  order: Order,
  world: World,
  now: T,
  plus: fn([Pair]) -> T,
  minus: fn([Pair]) -> T,
) -> T? {
  match order {
    :draw(stroke) => {
      moved = @pen.move(stroke, world.isle)
      @pen = moved.pen

      // Most moves reach no new person, and so need no copy to be made and compared.
      if moved.drawn.is_empty() { none } else { @change(now, plus(moved.drawn)) }
    }
    :release => {
      changed = @change(now, plus(@pen.lanes_owed(world.isle)))
      @pen = :lifted
      @past.end_change()
      changed
    }
    :cut(stroke) => {
      severed = stroke.lanes_cut(world.isle, world.town.lanes)
      if severed.is_empty() { none } else { @change(now, minus(severed)) }
    }
    :end_change => {
      @past.end_change()
      none
    }
    :undo => @past.go_back()
    :gust(_) | :follow(_) | :lay_out(_) | :gale => none
  }
}

// Undo takes this change by itself, even if it comes in the middle of a drag.
pub fn Editor.change_at_once<T: Copy + Equal + Owned>(edit self, now: T, take wanted: T) -> T? {
  @past.end_change()
  changed = @change(now, wanted)
  @past.end_change()
  changed
}

// It's no change unless something is altered.
fn Editor.change<T: Copy + Equal + Owned>(edit self, now: T, take wanted: T) -> T? {
  if wanted == now { return none }
  @past.remember(now)
  wanted
}

// What the pen was waiting to draw is never drawn.
pub fn Editor.drop_pen(edit self) { @pen = :lifted }

pub fn Editor.forget_changes(edit self) { @past = History() }
