// Free play, where the player's orders act on the town at once, and gales come and go.
import ./editor { Editor }
import ./island/streets { Layout }
import ./orders { Order }
import ./rules/hats { Person }
import ./rules/lanes { Lanes, Pair }
import ./wind
import ./world/world { Tempo, World, longest_frame }

pub type FreePlay { pub readonly world: World, editor: Editor<Lanes> }
  claim every laid in @editor.past.earlier { laid.neighbors == @world.isle.neighbors }

pub fn FreePlay.new(seed: Int) -> FreePlay { FreePlay { world: World(seed), editor: Editor() } }

pub fn FreePlay.can_undo(self) -> Bool { @editor.can_undo() }

spec fn FreePlay.has_or_remembers(self, a: Person, b: Person) -> Bool {
  @world.town.lanes.join(a, b) or any laid in @editor.past.earlier { laid.join(a, b) }
}

pub fn FreePlay.obey(edit self, order: Order) {
  spec before = old @world
  spec pen = old @editor.pen
  spec past = old @editor.past

  // No order moves a hat, unless it calls up the wind. A gust moves only those that it catches.
  claim order is :gust(_) | :gale or @world.town.hats == before.town.hats
  claim if order is :gust(path) {
    wind.moved_only(wind.caught_in_gust(path, before.isle), before.town.hats, @world.town.hats)
  }

  claim if order is :gale {
    @world.phase == :gale and @world.has_king_in_bakers_cap()
  } else {
    @world.phase == before.phase and @world.beats == before.beats
  }

  // The pen never cuts, the scissors never draw, and a gale spares the lanes on land.
  claim match order {
    :draw(_) | :release => @world.town.lanes.include(before.town.lanes)
    :cut(_) => before.town.lanes.include(@world.town.lanes)
    :gust(_) | :follow(_) | :end_change => @world.town.lanes == before.town.lanes
    :gale => wind.took_only_bridges(@world.isle, before.town.lanes, @world.town.lanes)
    :lay_out(_) | :undo => true
  }

  // A drag draws or cuts the lanes that it's on, and no others.
  claim if order is :draw(path) {
    @world.town.lanes.add_just(pen.move(path, before.isle).drawn, before.town.lanes)
  }

  claim if order is :release {
    @world.town.lanes.add_just(pen.lanes_owed(before.isle), before.town.lanes)
  }

  claim if order is :cut(path) {
    @world.town.lanes.lack_just(path.lanes_cut(before.isle, before.town.lanes), before.town.lanes)
  }

  // Undo goes back to the lanes from just before the latest change, and alters nothing else.
  claim if order is :undo and old @can_undo() {
    @editor.past.earlier + [@world.town.lanes] == past.earlier
      and identical(
        (@world.wardrobe, @world.picture, @world.progress, @world.followed),
        (before.wardrobe, before.picture, before.progress, before.followed),
      )
  }

  // A change begins with the first lane that it alters, and the last 50 are kept.
  claim if order is not :undo | :gale {
    is_new_change =
      @world.town.lanes != before.town.lanes and (order is :lay_out(_) or not past.is_under_way)
    kept = past.earlier[max(past.earlier.size - 49, 0)..]
    if is_new_change {
      @editor.past.earlier == kept + [before.town.lanes]
    } else {
      @editor.past.earlier == past.earlier
    }
  }

  claim match order {
    :draw(_) | :cut(_) | :gust(_) | :follow(_) =>
      @editor.past.is_under_way == (past.is_under_way or @world.town.lanes != before.town.lanes)
    else => not @editor.past.is_under_way
  }

  // No run of Undos can bring back what a gale wrecked, until it's been built again.
  claim if order is :gale { not @can_undo() }
  claim every a: Person {
    every b: Person {
      is_built_now = order is not :undo and @world.town.lanes.join(a, b)
      if @has_or_remembers(a, b) { (old self).has_or_remembers(a, b) or is_built_now }
    }
  }

  // The town goes back to work after any order, but for an Undo that has nothing to undo.
  claim if order is :undo and not old @can_undo() {
    identical(self, old self)
  } else {
    @world.phase is :calm | :gale or @world.is_sorting()
  }

  claim never panics

  if order is :undo and not @can_undo() { return }
  @world.notice_player()
  match order {
    :draw(_) | :cut(_) | :release | :end_change | :undo => @edit_lanes(order)
    :gust(stroke) => @world.blow_gust(stroke)
    :follow(place) => @world.follow(place)
    :lay_out(layout) => @pick_streets(layout)
    :gale => {
      @world.blow_gale(@world.picture.next())
      @editor.forget_changes()
    }
  }
}

fn FreePlay.edit_lanes(edit self, order: Order) {
  now = @world.town.lanes
  laid = @editor.obey(order, @world, now, drawn => now.plus(drawn), cut => now.minus(cut))
  @world.change_lanes(laid else return)
  if order is :undo { @world.prevent_glare() }
}

fn FreePlay.pick_streets(edit self, layout: Layout) {
  streets = @world.ready_made_streets(layout)
  if @editor.change_at_once(@world.town.lanes, streets) is some(laid) { @world.change_lanes(laid) }

  // Thousands of new lanes would flash too brightly.
  @world.dim_roads()
}

pub fn FreePlay.step(edit self, seconds: F32, tempo: Tempo) {
  require 0 <= seconds <= longest_frame

  // The world is stepped just once, so all that `World.step` claims holds of this frame.
  claim World.step.calls.size == 1
  claim before World.step(_, given, pace) { identical((given, pace), (seconds, tempo)) }

  // A gale forgets the player's changes, and the carpenters' visit isn't one.
  claim if @world.has_new_gale(old @world) {
    not @can_undo()
  } else {
    @editor.past == old @editor.past
  }

  claim never panics except [world.too_many_beats]
  claim terminates

  was_blowing = @world.phase == :gale
  @world.step(seconds, tempo)
  if @world.phase == :gale and not was_blowing { @editor.forget_changes() }
}
