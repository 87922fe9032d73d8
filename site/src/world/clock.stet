// Frames, and the beats that fall due in them.
part of world

pub table Tempo | title: Str | beats_a_second: F32 {
  paused        | "Pause"    | 0
  stroll        | "Stroll"   | 1.5
  dance         | "Dance"    | 8
  gallop        | "Gallop"   | 40
}

// A hidden tab gets no frames, so the seconds that one frame counts for are limited.
pub const longest_frame: F32 = 0.25

pub fn World.step(edit self, seconds: F32, tempo: Tempo) {
  spec before = old self
  spec due = before.beats_due(seconds, tempo)

  require 0 <= seconds <= longest_frame

  // Only a gale or a beat moves a hat, and no more beats are played than are due.
  claim if @has_new_gale(before) {
    before.phase is :calm | :festival and @has_king_in_bakers_cap()
  } else {
    are_beats_apart(before.town.lanes, before.town.hats, @town.hats, @beats - before.beats)
      and @beats <= before.beats + due
  }

  // Only a gale takes a lane away, and only the carpenters of a stalled town add one.
  claim if @has_new_gale(before) {
    wind.took_only_bridges(@isle, before.town.lanes, @town.lanes)
  }

  claim @has_new_gale(before)
    or @town.lanes == before.town.lanes
    or (before.phase == :stalled and @town.lanes.include(before.town.lanes))

  // They come when it's been left alone for twelve seconds, and connect everyone.
  claim if before.phase == :stalled {
    waited = if tempo == :paused { before.idle_seconds } else { before.idle_seconds + seconds }
    if waited >= 12 { connect_everyone(@town.lanes) } else { @town.lanes == before.town.lanes }
  }

  // While the town is sorting, nothing disturbs it, and it plays every beat until it's at rest.
  claim if before.is_sorting() {
    @keeps_its_course(before) and @phase == phase_of(@town) and @has_played(due, before)
  }

  // Which beats those are doesn't depend on the tempo, or on where the frames fall.
  claim if before.is_sorting() { @runs_on_from(before) }

  // No time is lost on the way to the next beat, or to the end of a gale.
  claim if before.is_sorting() and tempo != :paused and due == 0 {
    @progress == before.progress + seconds * tempo.beats_a_second
  }

  claim if before.phase == :gale {
    @town == before.town
      and if before.phase_seconds + seconds < gale_seconds {
        @phase == :gale and @phase_seconds == before.phase_seconds + seconds
      } else {
        @phase == phase_of(@town)
      }
  }

  // Whoever is settled is left in peace, and nobody celebrates while a hat is astray.
  claim if not @has_new_gale(before) and @town.lanes == before.town.lanes {
    every person, hat in before.town.hats.worn_by {
      before.town.is_unsettled(person) or @town.hats.worn_by[person] == hat
    }
  }

  claim if @phase == :festival { @town.hats.are_all_home() }

  claim never panics except [too_many_beats]
  claim terminates

  @time += seconds
  @phase_seconds += seconds
  if tempo != :paused { @idle_seconds += seconds }
  if @phase != :gale { @keep_time(seconds, tempo) }
  @wardrobe.step(@town.hats, seconds)

  // Stains fade sooner at a gallop, so that the busy lanes still stand out.
  @roads.fade(seconds * max(tempo.beats_a_second / Tempo.dance.beats_a_second, 0.4))

  // So soon after an order, neither a gale nor the carpenters are due.
  prove if before.idle_seconds == 0 { @idle_seconds <= longest_frame }
  @change_phase()
}

// A beat falls due each time that the progress passes a whole number.
pub spec fn World.beats_due(self, seconds: F32, tempo: Tempo) -> Int {
  if tempo == :paused or @phase == :gale { return 0 }
  max((@progress + seconds * tempo.beats_a_second).to_int_clamped(), 0)
}

// It has played this many beats, or come to rest sooner, and each of them has left less to do.
pub spec fn World.has_played(self, due: Int, before: World) -> Bool {
  played = @beats - before.beats
  (played == due or (0 <= played < due and @town.is_at_rest()))
    and @town.work_left() + played <= before.town.work_left()
}

// The town is just where that one would be after this many beats.
pub spec fn World.has_run_from(self, first: Snapshot?) -> Bool {
  @beats >= 0 and replay(first, @beats) is some(now) and now.town == @town and now.signs == @signs
}

pub spec fn World.runs_on_from(self, before: World) -> Bool {
  every first: Snapshot? {
    if before.has_run_from(first) { @has_run_from(first) }
  }
}

// The lanes and the routes are as they were, and whoever was settled still is, in the same hat.
pub spec fn World.keeps_its_course(self, before: World) -> Bool {
  @town.lanes == before.town.lanes
    and @town.routes == before.town.routes
    and @town.goal == before.town.goal
    and @town.unsettled <= before.town.unsettled
}

fn World.keep_time(edit self, seconds: F32, tempo: Tempo) {
  proved require @phase != :gale and 0 <= seconds <= longest_frame
  claim @keeps_its_course(old self) and @phase == old @phase
  claim are_beats_apart(@town.lanes, old @town.hats, @town.hats, @beats - old @beats)
  claim @has_played((old self).beats_due(seconds, tempo), old self)
  claim identical(@idle_seconds, old @idle_seconds)
  claim @runs_on_from(old self)
  claim if tempo != :paused and (old self).beats_due(seconds, tempo) == 0 {
    @progress == old @progress + seconds * tempo.beats_a_second
  }

  claim never panics except [too_many_beats]

  if tempo == :paused { return @finish_beat(seconds) }
  reached = @progress + seconds * tempo.beats_a_second
  @progress = fraction_of(reached)
  for counted in 0..reached.to_int_clamped() {
    // Each pass adds one beat to the chain that leads from the hats' old places.
    invariant are_beats_apart(@town.lanes, old @town.hats, @town.hats, @beats - old @beats)
    invariant @has_played(counted, old self)
    invariant @runs_on_from(old self)

    if @town.is_at_rest() { @wardrobe.hand_over(@isle, @town.hats) } else { @beat() }
  }
}

// A pause lets the beat finish, so that no hat is left hanging between two heads.
fn World.finish_beat(edit self, seconds: F32) {
  proved require 0 <= seconds <= longest_frame

  @progress = min(@progress + seconds * 4, 1)
}

fn fraction_of(amount: F32) -> F32 {
  proved require 0 <= amount <= 11
  claim 0 <= result <= 1
  claim if amount < 1 { result == amount }

  amount - amount.floor()
}

fn World.beat(edit self) {
  claim is_one_beat(@town.lanes, old @town.hats, @town.hats) and @beats == old @beats + 1
  claim @keeps_its_course(old self) and @phase == old @phase
  claim if not (old @town).is_at_rest() { @runs_on_from(old self) }

  // That one beat is just what the player sees: each hat glides from its last wearer to its next.
  claim @wardrobe.starts_from(@isle, old @town.hats)

  pairs = @town.beat(traffic.wishes(@town, @signs))
  proof swaps_make_a_beat(@town.lanes, pairs, old @town.hats, @town.hats)
  @wardrobe.hand_over(@isle, @town.hats)
  for pair in pairs {
    @roads.carry(pair, @wardrobe.looks[@town.hats.worn_by[pair.b]].color)
    for person in [pair.a, pair.b] {
      @swaps[person] = @swaps[person].checked_add(1) else too_many_beats()
    }
  }

  @beats = @beats.checked_add(1) else too_many_beats()
}

// At a gallop, this would take millions of years.
pub fn too_many_beats() -> never { panic("the count of beats is full") }
