// The town as time passes, in free play or a challenge. It's all on the CPU, so it outlasts a lost
// GPU.
import random { Rng }
import shading { Vec2 }
import ../art/pictures { Picture }
import ../carpenters
import ../flight { gale_seconds }
import ../island/gaps { Gap, worst_gap }
import ../island/island { Island }
import ../island/streets { Layout }
import ../island/strokes { Stroke }
import ../roads { Roads }
import ../rules/beats { are_beats_apart, is_one_beat, swaps_make_a_beat }
import ../rules/distance { shortest_distance, is_shortest_distance }
import ../rules/hats { Hats, Person }
import ../rules/homecoming { is_headed_home }
import ../rules/lanes { Lanes, Pair }
import ../rules/replay { Snapshot, opening, replay }
import ../rules/routes { Routes }
import ../rules/signposts { Signposts }
import ../rules/town { Town }
import ../rules/traffic
import ../rules/walks { connect_everyone, is_walk }
import ../wardrobe { Wardrobe }
import ../wind

part changes, clock, phases, staging

// `progress` goes from 0.0 to 1.0 as the latest beat's hats cross their lanes. `idle_seconds` is
// how long the town has played in this phase since the player last touched it. `first_streets` has
// the routes that it began with, for the carpenters to work from. `swaps` says on how many of the
// beats each person has swapped.
pub type World {
  pub readonly isle: Island,
  pub readonly town: Town,
  pub readonly wardrobe: Wardrobe,
  pub readonly roads: Roads,
  pub readonly picture: Picture = :king,
  pub readonly beats: Int = 0,
  pub readonly swaps: List<Int>,
  pub readonly progress: F32 = 1,
  pub readonly time: F64 = 0.0,
  pub readonly phase: Phase = :calm,
  pub readonly phase_seconds: F32 = 0,
  pub readonly followed: Person,
  pub readonly gap: Gap?,
  idle_seconds: F32 = 0,
  first_streets: Routes,
  signs: Signposts,
  rng: Rng,
}
  // The town is the island's, and its tree grows from the king.
  claim @town.lanes.neighbors == @isle.neighbors and @town.routes.by_rank[0] == @isle.king
  claim @followed < @isle.population() and @swaps.size == @isle.population()
  claim if @gap is some(gap) { max(gap.lane.a, gap.lane.b) < @isle.population() }
  claim 0 <= @progress <= 1 and @phase_seconds >= 0
  // Each hat is drawn going to the head that the rules say it's on.
  claim @wardrobe.heads_for(@isle, @town.hats)
  // The gap, the signposts and the roads are never out of date.
  claim gaps.is_true_of(@gap, @isle, @town.routes)
  claim @signs.fit(@town.routes, @town.lanes)
  claim @roads.cover(@town.lanes)
  claim carpenters.can_work_from(@first_streets, @isle)

pub fn World.new(seed: Int) -> World {
  isle = Island()
  var rng = random.new(seed)
  town = Town(Hats(isle.population()), streets.lay_out(:old_town, isle, edit rng), isle.king)
  World {
    wardrobe: Wardrobe(isle, town.hats, :king),
    roads: Roads(isle, town),
    swaps: List.filled(isle.population(), 0),
    followed: isle.king,
    gap: worst_gap(isle, town.routes),
    first_streets: carpenters.first_streets_of(town, isle),
    signs: Signposts(town),
    isle,
    town,
    rng,
  }
}

// The way home for the hat of the person whom the player is following.
pub fn World.followed_way(self) -> List<Person>? {
  spec wearer = @town.hats.wearer_of[@followed]

  claim (result is none) == not @town.routes.connect(wearer, @followed)
  claim if result is some(way) { is_walk(@town.lanes, way, wearer, @followed) }
  claim never panics
  claim terminates

  @signs.way(@town, @town.hats.wearer_of[@followed], @followed)
}

// How many lanes away that hat is. Its way home may be longer.
pub fn World.followed_distance(self) -> Int? {
  claim is_shortest_distance(result, @town.lanes, @followed, @town.hats.wearer_of[@followed])
  claim never panics

  shortest_distance(@town.lanes, @followed, @town.hats.wearer_of[@followed])
}
