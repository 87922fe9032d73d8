// The round of gales, sorting and festivals, and what brings on each.
part of world

// The town is only `calm` at the very start, and then goes round from one gale to the next. It's
// `stalled` if some hats have no way home, and all the others have got there.
pub type Phase = calm | gale | sorting | stalled | festival

const calm_seconds: F32 = 2.5
const festival_seconds: F32 = 20

// A stalled town waits this long for the player, and then its carpenters connect everyone.
const patience_seconds: F32 = 12

// Just after an order, the phase may not have caught up with what that did.
pub spec fn World.is_sorting(self) -> Bool {
  @phase == :sorting or (@phase is :stalled | :festival and @idle_seconds == 0)
}

pub spec fn World.has_new_gale(self, before: World) -> Bool {
  @phase == :gale and before.phase != :gale
}

fn World.change_phase(edit self) {
  spec before = old self

  claim if @has_new_gale(before) {
    before.phase is :calm | :festival and @has_king_in_bakers_cap()
  } else if before.phase == :stalled {
    @town.hats == before.town.hats
      and @beats == before.beats
      and @town.lanes.include(before.town.lanes)
  } else {
    @town == before.town and @beats == before.beats
  }

  claim if @has_new_gale(before) {
    wind.took_only_bridges(@isle, before.town.lanes, @town.lanes)
  }

  claim if before.phase == :stalled {
    if before.idle_seconds >= 12 { connect_everyone(@town.lanes) } else { @town == before.town }
  }

  claim @phase is :calm | :gale or @phase == phase_of(@town)

  // One frame after an order is too soon for a gale or the carpenters.
  claim if before.phase == :sorting
      or (before.phase is :stalled | :festival and before.idle_seconds <= longest_frame) {
    @town == before.town
      and @phase == phase_of(@town)
      and @progress == before.progress
      and @signs == before.signs
  }

  claim never panics

  match @phase {
    :calm => if @idle_seconds >= calm_seconds { @blow_gale(@picture) }
    :gale if @phase_seconds < gale_seconds => {}
    :festival if @idle_seconds >= festival_seconds => @blow_gale(@picture.next())
    :stalled if @idle_seconds >= patience_seconds => @call_carpenters()
    else => if @phase != phase_of(@town) { @enter(phase_of(@town)) }
  }
}

fn World.call_carpenters(edit self) {
  claim connect_everyone(@town.lanes) and @town.lanes.include(old @town.lanes)
  claim if old @gap is some(marked) { @town.lanes.join(marked.lane.a, marked.lane.b) }
  claim @town.hats == old @town.hats and @beats == old @beats and @phase == phase_of(@town)
  claim never panics

  if @gap is some(gap) {
    needed = carpenters.lanes_from_first_streets(@first_streets, @town.routes, gap.lane)
    prove every lane in needed { @town.lanes.are_neighbors(lane.a, lane.b) }
    @change_lanes(@town.lanes.plus(needed))
    proof carpenters.leave_nobody_out(old @town, needed, @town, gap.lane.a)
    @roads.prevent_glare()
  } else {
    proof carpenters.have_nothing_to_do(@first_streets, @town, @isle)
  }

  @enter(phase_of(@town))
}

fn phase_of(town: Town) -> Phase {
  // Nobody celebrates while a hat is still astray.
  claim if result == :festival { town.hats.are_all_home() }

  if not town.is_at_rest() { return :sorting }
  if town.hats.count_home() == town.population() { :festival } else { :stalled }
}

fn World.enter(edit self, phase: Phase) { (@phase, @phase_seconds, @idle_seconds) = (phase, 0, 0) }
