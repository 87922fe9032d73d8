// The town as time passes. It's all on the CPU, so it outlasts a lost GPU.
import random { Rng }
import shading { Vec2 }
import ./art/pictures { Picture }
import ./carpenters
import ./flight { gale_seconds }
import ./island/gaps { Gap, worst_gap }
import ./island/island { Island }
import ./island/pen { Pen }
import ./island/streets { Layout }
import ./island/strokes { Stroke }
import ./roads { Roads }
import ./rules/beats { are_beats_apart, is_one_beat, swaps_make_a_beat }
import ./rules/distance { distance_between, is_distance }
import ./rules/hats { Hats, Person }
import ./rules/homecoming { connect_everyone, is_headed_home, is_walk }
import ./rules/lanes { Lanes, Pair }
import ./rules/replay { Snapshot, opening, replay }
import ./rules/routes { Routes }
import ./rules/signposts { Signposts }
import ./rules/town { Town }
import ./rules/traffic
import ./wardrobe { Wardrobe }
import ./wind

pub table Tempo | title: Str | beats_a_second: F32 {
  paused        | "Pause"    | 0
  stroll        | "Stroll"   | 1.5
  dance         | "Dance"    | 8
  gallop        | "Gallop"   | 40
}

// The town is only `calm` at the very start, and then goes round from one gale to the next. It's
// `stalled` if some hats have no way home, and all the others have got there.
pub type Phase = calm | gale | sorting | stalled | festival

// A hidden tab gets no frames, so the seconds that one frame counts for are limited.
pub const longest_frame: F32 = 0.25

const calm_seconds: F32 = 2.5
const festival_seconds: F32 = 20

// A stalled town waits this long for the player, and then its carpenters connect everyone.
const patience_seconds: F32 = 12

// `progress` goes from 0.0 to 1.0 as the latest beat's hats cross their lanes. `idle_seconds` is
// how long the town has played in this phase since the player last touched it. `street_plan` has
// the routes that it began with, for the carpenters to work from. `swaps` says on how many of the
// beats each person has swapped.
pub type World {
  pub readonly isle: Island,
  pub readonly town: Town,
  pub readonly wardrobe: Wardrobe,
  pub readonly roads: Roads,
  pub readonly picture: Picture = :king,
  pub readonly beats: Int = 0,
  pub readonly swaps: List<Int>,
  pub readonly progress: F32 = 1,
  pub readonly time: F64 = 0.0,
  pub readonly phase: Phase = :calm,
  pub readonly phase_seconds: F32 = 0,
  pub readonly followed: Person,
  pub readonly gap: Gap?,
  idle_seconds: F32 = 0,
  street_plan: Routes,
  signs: Signposts,
  rng: Rng,
}
  // The town is the island's, and its tree grows from the king.
  claim @town.lanes.neighbors == @isle.neighbors and @town.routes.by_rank[0] == @isle.king
  claim @followed < @isle.population() and @swaps.size == @isle.population()
  claim if @gap is some(gap) { max(gap.lane.a, gap.lane.b) < @isle.population() }
  claim 0 <= @progress <= 1 and @phase_seconds >= 0
  // Each hat is drawn going to the head that the rules say it's on.
  claim @wardrobe.heads_for(@isle, @town.hats)
  // The gap, the signposts and the roads are never out of date.
  claim gaps.is_true_of(@gap, @isle, @town.routes)
  claim @signs.fit(@town.routes, @town.lanes)
  claim @roads.cover(@town.lanes)
  claim carpenters.can_work_from(@street_plan, @isle)

pub fn World.new(seed: Int) -> World {
  isle = Island()
  var rng = random.new(seed)
  town = Town(Hats(isle.population()), streets.lay_out(:old_town, isle, edit rng), isle.king)
  World {
    wardrobe: Wardrobe(isle, town.hats, :king),
    roads: Roads(isle, town),
    swaps: List.filled(isle.population(), 0),
    followed: isle.king,
    gap: worst_gap(isle, town.routes),
    street_plan: carpenters.plan_of(town, isle),
    signs: Signposts(town),
    isle,
    town,
    rng,
  }
}

// The way home for the hat of the person whom the player is following.
pub fn World.followed_way(self) -> List<Person>? {
  spec wearer = @town.hats.wearer_of[@followed]

  claim (result is none) == not @town.routes.connect(wearer, @followed)
  claim if result is some(way) { is_walk(@town.lanes, way, wearer, @followed) }
  claim never panics
  claim terminates

  @signs.way(@town, @town.hats.wearer_of[@followed], @followed)
}

// How many lanes away that hat is. Its way home may be longer.
pub fn World.followed_distance(self) -> Int? {
  claim is_distance(result, @town.lanes, @followed, @town.hats.wearer_of[@followed])
  claim never panics

  distance_between(@town.lanes, @followed, @town.hats.wearer_of[@followed])
}

pub spec fn World.has_king_in_bakers_cap(self) -> Bool {
  @town.hats.worn_by.get(@isle.king) == @isle.baker
}

// ## What the player's orders do

// The town starts its wait for a gale or the carpenters again.
pub fn World.notice_player(edit self) { @idle_seconds = 0 }

pub fn World.follow(edit self, place: Vec2) {
  @followed = @isle.person_near(place, 1) else @isle.king
}

// They come from the same random numbers as the wind does.
pub fn World.ready_made_streets(edit self, layout: Layout) -> Lanes {
  streets.lay_out(layout, @isle, edit @rng)
}

pub fn World.change_lanes(edit self, take laid: Lanes) {
  proved require laid.neighbors == @isle.neighbors
  claim @town.lanes == laid and @town.hats == old @town.hats
  claim never panics

  if laid.exits == @town.lanes.exits { return }
  @town = Town(@town.hats, laid, @isle.king)
  @signs = Signposts(@town)
  @gap = worst_gap(@isle, @town.routes)
  @roads.resurvey(@isle, @town)
}

pub fn World.prevent_glare(edit self) { @roads.prevent_glare() }

pub fn World.dim_roads(edit self) { @roads.fade(4) }

pub fn World.blow_gust(edit self, path: Stroke) {
  caught = wind.caught_in_gust(path, @isle)
  var worn = copy @town.hats
  wind.shuffle(edit worn, caught, edit @rng)
  @wardrobe.whirl(@isle, @town.hats, worn, caught, path.to, @progress)
  @town.replace_hats(worn)
}

pub fn World.blow_gale(edit self, picture: Picture) {
  claim @phase == :gale and @has_king_in_bakers_cap()
  claim wind.took_only_bridges(@isle, old @town.lanes, @town.lanes)
  claim never panics

  var worn = copy @town.hats, laid = copy @town.lanes
  wind.scatter_hats(edit worn, @isle, edit @rng)
  wind.wreck_bridges(edit laid, @isle, edit @rng)
  @wardrobe.blow_away(@isle, @town.hats, worn, picture, @progress)
  @town.replace_hats(worn)
  @change_lanes(laid)
  (@picture, @beats) = (picture, 0)
  @swaps.fill(0)
  @enter(:gale)
}

// ## What a challenge does in place of giving orders

// Puts the town as it is just after a gale, with nothing left of what went before.
pub fn World.set_scene(edit self, worn: Hats, take laid: Lanes, picture: Picture) {
  proved require laid.neighbors == @isle.neighbors and worn.count() == @isle.population()
  claim @town.lanes == laid and @town.hats == worn and @beats == 0

  @change_lanes(laid)
  @town.replace_hats(worn)
  @wardrobe = Wardrobe(@isle, worn, picture)
  (@roads, @picture, @beats) = (Roads(@isle, @town), picture, 0)
  @swaps.fill(0)
  @enter(phase_of(@town))
}

pub fn World.replace_lanes(edit self, take laid: Lanes) {
  proved require laid.neighbors == @isle.neighbors
  claim @town.lanes == laid and @town.hats == old @town.hats and @beats == old @beats

  @change_lanes(laid)
  @roads.prevent_glare()
  @enter(phase_of(@town))
}

// Goes to another beat of the same picture. The hats fade where they stand, so that nothing
// flashes.
pub fn World.jump_to(edit self, worn: Hats, beats: Int, take swaps: List<Int>) {
  proved require worn.count() == @isle.population() and swaps.size == @isle.population()
  claim @town.lanes == old @town.lanes and @town.hats == worn and @beats == beats
  claim if worn.are_all_home() { @phase == :festival }

  @wardrobe.fade_to(@isle, @town.hats, worn)
  @town.replace_hats(worn)
  (@beats, @swaps, @progress) = (beats, swaps, 1)
  @enter(phase_of(@town))
}

// Begins a run from the hats and the lanes alone, so that nothing else can affect it. Its first
// beat comes after a whole beat's time, and not at once.
pub fn World.set_off(edit self) {
  proved require @gap is none and @beats == 0
  claim @town.hats == old @town.hats and @town.lanes == old @town.lanes and @beats == 0
  claim @has_run_from(opening(old @town.hats, old @town.lanes, @isle.king)) and @is_sorting()
  claim connect_everyone(@town.lanes) and @town.goal.are_all_home()

  proof carpenters.have_nothing_to_do(@street_plan, @town, @isle)
  @town = Town(@town.hats, @town.lanes, @isle.king)
  (@signs, @gap, @progress) = (Signposts(@town), worst_gap(@isle, @town.routes), 0)
  prove every hat in 0..@town.population() { @town.goal.wearer_of[hat] == hat } by {
    is_headed_home(@town, hat)
  }

  @enter(phase_of(@town))
}

// The town is just where that one would be after this many beats.
pub spec fn World.has_run_from(self, first: Snapshot?) -> Bool {
  @beats >= 0 and replay(first, @beats) is some(now) and now.town == @town and now.signs == @signs
}

// Time passes, but no beat is played, and neither a gale nor the carpenters come.
pub fn World.linger(edit self, seconds: F32) {
  require 0 <= seconds <= longest_frame
  claim identical(
    (@town, @signs, @beats, @phase, @idle_seconds),
    old (@town, @signs, @beats, @phase, @idle_seconds),
  )

  @time += seconds
  @phase_seconds += seconds
  @finish_beat(seconds)
  @wardrobe.step(@town.hats, seconds)
  @roads.fade(seconds)
}

// ## Time

pub fn World.step(edit self, seconds: F32, tempo: Tempo) {
  spec before = old self
  spec due = before.beats_due(seconds, tempo)

  require 0 <= seconds <= longest_frame

  // Only a gale or a beat moves a hat, and no more beats are played than are due.
  claim if @has_new_gale(before) {
    before.phase is :calm | :festival and @has_king_in_bakers_cap()
  } else {
    are_beats_apart(before.town.lanes, before.town.hats, @town.hats, @beats - before.beats)
      and @beats <= before.beats + due
  }

  // Only a gale takes a lane away, and only the carpenters of a stalled town add one.
  claim if @has_new_gale(before) {
    wind.took_only_bridges(@isle, before.town.lanes, @town.lanes)
  }

  claim @has_new_gale(before)
    or @town.lanes == before.town.lanes
    or (before.phase == :stalled and @town.lanes.include(before.town.lanes))

  // They come when it's been left alone for twelve seconds, and connect everyone.
  claim if before.phase == :stalled {
    waited = if tempo == :paused { before.idle_seconds } else { before.idle_seconds + seconds }
    if waited >= 12 { connect_everyone(@town.lanes) } else { @town.lanes == before.town.lanes }
  }

  // While the town is sorting, nothing disturbs it, and it plays every beat until it's at rest.
  claim if before.is_sorting() {
    @keeps_the_plan(before) and @phase == phase_of(@town) and @has_played(due, before)
  }

  // Which beats those are doesn't depend on the tempo, or on where the frames fall.
  claim if before.is_sorting() { @runs_on_from(before) }

  // No time is lost on the way to the next beat, or to the end of a gale.
  claim if before.is_sorting() and tempo != :paused and due == 0 {
    @progress == before.progress + seconds * tempo.beats_a_second
  }

  claim if before.phase == :gale {
    @town == before.town
      and if before.phase_seconds + seconds < gale_seconds {
        @phase == :gale and @phase_seconds == before.phase_seconds + seconds
      } else {
        @phase == phase_of(@town)
      }
  }

  // Whoever is settled is left in peace, and nobody celebrates while a hat is astray.
  claim if not @has_new_gale(before) and @town.lanes == before.town.lanes {
    every person, hat in before.town.hats.worn_by {
      before.town.is_unsettled(person) or @town.hats.worn_by[person] == hat
    }
  }

  claim if @phase == :festival { @town.hats.are_all_home() }

  claim never panics except [too_many_beats]
  claim terminates

  @time += seconds
  @phase_seconds += seconds
  if tempo != :paused { @idle_seconds += seconds }
  if @phase != :gale { @keep_time(seconds, tempo) }
  @wardrobe.step(@town.hats, seconds)

  // Stains fade sooner at a gallop, so that the busy lanes still stand out.
  @roads.fade(seconds * max(tempo.beats_a_second / Tempo.dance.beats_a_second, 0.4))

  // So soon after an order, neither a gale nor the carpenters are due.
  prove if before.idle_seconds == 0 { @idle_seconds <= longest_frame }
  @change_phase()
}

// Just after an order, the phase may not have caught up with what that did.
pub spec fn World.is_sorting(self) -> Bool {
  @phase == :sorting or (@phase is :stalled | :festival and @idle_seconds == 0)
}

// It has played this many beats, or come to rest sooner, and each of them has left less to do.
pub spec fn World.has_played(self, due: Int, before: World) -> Bool {
  played = @beats - before.beats
  (played == due or (0 <= played < due and @town.is_at_rest()))
    and @town.work_left() + played <= before.town.work_left()
}

pub spec fn World.runs_on_from(self, before: World) -> Bool {
  every first: Snapshot? {
    if before.has_run_from(first) { @has_run_from(first) }
  }
}

pub spec fn World.has_new_gale(self, before: World) -> Bool {
  @phase == :gale and before.phase != :gale
}

// The lanes and the routes are as they were, and whoever was settled still is, in the same hat.
pub spec fn World.keeps_the_plan(self, before: World) -> Bool {
  @town.lanes == before.town.lanes
    and @town.routes == before.town.routes
    and @town.goal == before.town.goal
    and @town.unsettled <= before.town.unsettled
}

fn World.change_phase(edit self) {
  spec before = old self

  claim if @has_new_gale(before) {
    before.phase is :calm | :festival and @has_king_in_bakers_cap()
  } else if before.phase == :stalled {
    @town.hats == before.town.hats
      and @beats == before.beats
      and @town.lanes.include(before.town.lanes)
  } else {
    @town == before.town and @beats == before.beats
  }

  claim if @has_new_gale(before) {
    wind.took_only_bridges(@isle, before.town.lanes, @town.lanes)
  }

  claim if before.phase == :stalled {
    if before.idle_seconds >= 12 { connect_everyone(@town.lanes) } else { @town == before.town }
  }

  claim @phase is :calm | :gale or @phase == phase_of(@town)

  // One frame after an order is too soon for a gale or the carpenters.
  claim if before.phase == :sorting
      or (before.phase is :stalled | :festival and before.idle_seconds <= longest_frame) {
    @town == before.town
      and @phase == phase_of(@town)
      and @progress == before.progress
      and @signs == before.signs
  }

  claim never panics

  match @phase {
    :calm => if @idle_seconds >= calm_seconds { @blow_gale(@picture) }
    :gale if @phase_seconds < gale_seconds => {}
    :festival if @idle_seconds >= festival_seconds => @blow_gale(@picture.next())
    :stalled if @idle_seconds >= patience_seconds => @call_carpenters()
    else => if @phase != phase_of(@town) { @enter(phase_of(@town)) }
  }
}

fn World.call_carpenters(edit self) {
  claim connect_everyone(@town.lanes) and @town.lanes.include(old @town.lanes)
  claim if old @gap is some(marked) { @town.lanes.join(marked.lane.a, marked.lane.b) }
  claim @town.hats == old @town.hats and @beats == old @beats and @phase == phase_of(@town)
  claim never panics

  if @gap is some(gap) {
    needed = carpenters.lanes_needed(@street_plan, @town.routes, gap.lane)
    prove every lane in needed { @town.lanes.are_neighbors(lane.a, lane.b) }
    @change_lanes(@town.lanes.plus(needed))
    proof carpenters.leave_nobody_out(old @town, needed, @town, gap.lane.a)
    @roads.prevent_glare()
  } else {
    proof carpenters.have_nothing_to_do(@street_plan, @town, @isle)
  }

  @enter(phase_of(@town))
}

fn phase_of(town: Town) -> Phase {
  // Nobody celebrates while a hat is still astray.
  claim if result == :festival { town.hats.are_all_home() }

  if not town.is_at_rest() { return :sorting }
  if town.hats.count_home() == town.population() { :festival } else { :stalled }
}

fn World.enter(edit self, phase: Phase) { (@phase, @phase_seconds, @idle_seconds) = (phase, 0, 0) }

// A beat falls due each time that the progress passes a whole number.
pub spec fn World.beats_due(self, seconds: F32, tempo: Tempo) -> Int {
  if tempo == :paused or @phase == :gale { return 0 }
  max((@progress + seconds * tempo.beats_a_second).to_int_clamped(), 0)
}

fn World.keep_time(edit self, seconds: F32, tempo: Tempo) {
  proved require @phase != :gale and 0 <= seconds <= longest_frame
  claim @keeps_the_plan(old self) and @phase == old @phase
  claim are_beats_apart(@town.lanes, old @town.hats, @town.hats, @beats - old @beats)
  claim @has_played((old self).beats_due(seconds, tempo), old self)
  claim identical(@idle_seconds, old @idle_seconds)
  claim @runs_on_from(old self)
  claim if tempo != :paused and (old self).beats_due(seconds, tempo) == 0 {
    @progress == old @progress + seconds * tempo.beats_a_second
  }

  claim never panics except [too_many_beats]

  if tempo == :paused { return @finish_beat(seconds) }
  reached = @progress + seconds * tempo.beats_a_second
  @progress = fraction_of(reached)
  for counted in 0..reached.to_int_clamped() {
    // Each pass adds one beat to the chain that leads from the hats' old places.
    invariant are_beats_apart(@town.lanes, old @town.hats, @town.hats, @beats - old @beats)
    invariant @has_played(counted, old self)
    invariant @runs_on_from(old self)

    if @town.is_at_rest() { @wardrobe.hand_over(@isle, @town.hats) } else { @beat() }
  }
}

// A pause lets the beat finish, so that no hat is left hanging between two heads.
fn World.finish_beat(edit self, seconds: F32) {
  proved require 0 <= seconds <= longest_frame

  @progress = min(@progress + seconds * 4, 1)
}

fn fraction_of(amount: F32) -> F32 {
  proved require 0 <= amount <= 11
  claim 0 <= result <= 1
  claim if amount < 1 { result == amount }

  amount - amount.floor()
}

fn World.beat(edit self) {
  claim is_one_beat(@town.lanes, old @town.hats, @town.hats) and @beats == old @beats + 1
  claim @keeps_the_plan(old self) and @phase == old @phase
  claim if not (old @town).is_at_rest() { @runs_on_from(old self) }

  // That one beat is just what the player sees: each hat glides from its last wearer to its next.
  claim @wardrobe.starts_from(@isle, old @town.hats)

  pairs = @town.beat(traffic.wishes(@town, @signs))
  proof swaps_make_a_beat(@town.lanes, pairs, old @town.hats, @town.hats)
  @wardrobe.hand_over(@isle, @town.hats)
  for pair in pairs {
    @roads.carry(pair, @wardrobe.looks[@town.hats.worn_by[pair.b]].color)
    for person in [pair.a, pair.b] {
      @swaps[person] = @swaps[person].checked_add(1) else too_many_beats()
    }
  }

  @beats = @beats.checked_add(1) else too_many_beats()
}

// At a gallop, this would take millions of years.
pub fn too_many_beats() -> never { panic("the count of beats is full") }
