// A challenge's ways in. It sets the town up, and moves it from one stage to another, with these.
part of world

// Puts the town as it is just after a gale, with nothing left of what went before.
pub fn World.set_scene(edit self, worn: Hats, take laid: Lanes, picture: Picture) {
  proved require laid.neighbors == @isle.neighbors and worn.count() == @isle.population()
  claim @town.lanes == laid and @town.hats == worn and @beats == 0

  @change_lanes(laid)
  @town.replace_hats(worn)
  @wardrobe = Wardrobe(@isle, worn, picture)
  (@roads, @picture, @beats) = (Roads(@isle, @town), picture, 0)
  @swaps.fill(0)
  @enter(phase_of(@town))
}

pub fn World.replace_lanes(edit self, take laid: Lanes) {
  proved require laid.neighbors == @isle.neighbors
  claim @town.lanes == laid and @town.hats == old @town.hats and @beats == old @beats

  @change_lanes(laid)
  @roads.prevent_glare()
  @enter(phase_of(@town))
}

// Goes to another beat of the same picture. The hats fade where they stand, so that nothing
// flashes.
pub fn World.jump_to(edit self, worn: Hats, beats: Int, take swaps: List<Int>) {
  proved require worn.count() == @isle.population() and swaps.size == @isle.population()
  claim @town.lanes == old @town.lanes and @town.hats == worn and @beats == beats
  claim if worn.are_all_home() { @phase == :festival }

  @wardrobe.fade_to(@isle, @town.hats, worn)
  @town.replace_hats(worn)
  (@beats, @swaps, @progress) = (beats, swaps, 1)
  @enter(phase_of(@town))
}

// Begins a run from the hats and the lanes alone, so that nothing else can affect it. Its first
// beat comes after a whole beat's time, and not at once.
pub fn World.set_off(edit self) {
  proved require @gap is none and @beats == 0
  claim @town.hats == old @town.hats and @town.lanes == old @town.lanes and @beats == 0
  claim @has_run_from(opening(old @town.hats, old @town.lanes, @isle.king)) and @is_sorting()
  claim connect_everyone(@town.lanes) and @town.goal.are_all_home()

  proof carpenters.have_nothing_to_do(@first_streets, @town, @isle)
  @town = Town(@town.hats, @town.lanes, @isle.king)
  (@signs, @gap, @progress) = (Signposts(@town), worst_gap(@isle, @town.routes), 0)
  prove every hat in 0..@town.population() { @town.goal.wearer_of[hat] == hat } by {
    is_headed_home(@town, hat)
  }

  @enter(phase_of(@town))
}

// Time passes, but no beat is played, and neither a gale nor the carpenters come.
pub fn World.linger(edit self, seconds: F32) {
  require 0 <= seconds <= longest_frame
  claim identical(
    (@town, @signs, @beats, @phase, @idle_seconds),
    old (@town, @signs, @beats, @phase, @idle_seconds),
  )

  @time += seconds
  @phase_seconds += seconds
  @finish_beat(seconds)
  @wardrobe.step(@town.hats, seconds)
  @roads.fade(seconds)
}
