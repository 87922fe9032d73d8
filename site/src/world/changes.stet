// What the player and the wind do to the town.
part of world

// The town starts its wait for a gale or the carpenters again.
pub fn World.notice_player(edit self) { @idle_seconds = 0 }

pub fn World.follow(edit self, place: Vec2) {
  @followed = @isle.person_near(place, 1) else @isle.king
}

// They come from the same random numbers as the wind does.
pub fn World.ready_made_streets(edit self, layout: Layout) -> Lanes {
  streets.lay_out(layout, @isle, edit @rng)
}

pub fn World.change_lanes(edit self, take laid: Lanes) {
  proved require laid.neighbors == @isle.neighbors
  claim @town.lanes == laid and @town.hats == old @town.hats
  claim never panics

  if laid.exits == @town.lanes.exits { return }
  @town = Town(@town.hats, laid, @isle.king)
  @signs = Signposts(@town)
  @gap = worst_gap(@isle, @town.routes)
  @roads.resurvey(@isle, @town)
}

pub fn World.prevent_glare(edit self) { @roads.prevent_glare() }

pub fn World.dim_roads(edit self) { @roads.fade(4) }

pub fn World.blow_gust(edit self, path: Stroke) {
  caught = wind.caught_in_gust(path, @isle)
  var worn = copy @town.hats
  wind.shuffle(edit worn, caught, edit @rng)
  @wardrobe.whirl(@isle, @town.hats, worn, caught, path.to, @progress)
  @town.replace_hats(worn)
}

pub fn World.blow_gale(edit self, picture: Picture) {
  claim @phase == :gale and @has_king_in_bakers_cap()
  claim wind.took_only_bridges(@isle, old @town.lanes, @town.lanes)
  claim never panics

  var worn = copy @town.hats, laid = copy @town.lanes
  wind.scatter_hats(edit worn, @isle, edit @rng)
  wind.wreck_bridges(edit laid, @isle, edit @rng)
  @wardrobe.blow_away(@isle, @town.hats, worn, picture, @progress)
  @town.replace_hats(worn)
  @change_lanes(laid)
  (@picture, @beats) = (picture, 0)
  @swaps.fill(0)
  @enter(:gale)
}

pub spec fn World.has_king_in_bakers_cap(self) -> Bool {
  @town.hats.worn_by.get(@isle.king) == @isle.baker
}
