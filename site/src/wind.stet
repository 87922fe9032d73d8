// What the wind does to the town. It can only swap hats, so it can't lose one.
import random { Rng }
import ./island/island { Island, Quarter }
import ./island/strokes { Stroke }
import ./rules/hats { Hats, Person }
import ./rules/lanes { Lanes }

pub const gust_radius: F32 = 3.5

// Mixes up every hat, and always leaves the king in the baker's cap.
pub fn scatter_hats(edit worn: Hats, isle: Island, edit rng: Rng) {
  claim worn.count() == old worn.count()
  claim worn.worn_by.get(isle.king) == isle.baker

  everyone: List<Person> = List.filled_by(worn.count(), person => person)
  shuffle(edit worn, everyone, edit rng)
  worn.swap(isle.king, worn.wearer_of[isle.baker])
}

// No lane is new, and every lane on land is still there.
pub spec fn took_only_bridges(isle: Island, before: Lanes, after: Lanes) -> Bool {
  before.include(after) and every a, one in isle.spots {
    every b, other in isle.spots {
      if before.join(a, b) and one.quarter == other.quarter { after.join(a, b) }
    }
  }
}

// Cuts off one of the outer quarters.
pub fn wreck_bridges(edit laid: Lanes, isle: Island, edit rng: Rng) {
  claim laid.neighbors == old laid.neighbors
  claim took_only_bridges(isle, old laid, laid)

  unlucky = rng.choice(Quarter.all.filter(quarter => quarter != :castle))
  for lane in laid.all() {
    if (isle.spots[lane.a].quarter == unlucky) != (isle.spots[lane.b].quarter == unlucky) {
      laid.cut(lane.a, lane.b)
    }
  }
}

pub fn caught_in_gust(path: Stroke, isle: Island) -> List<Person> {
  claim every person in result { person < isle.population() }

  var caught = List<Person>()
  for person, spot in isle.spots {
    if path.distance_to(spot.at) < gust_radius { caught.push(person) }
  }

  caught
}

// Everyone else has the hat that they had.
pub spec fn moved_only(people: [Person], before: Hats, after: Hats) -> Bool {
  after.count() == before.count()
    and every person, hat in before.worn_by { people.has(person) or after.worn_by[person] == hat }
}

pub fn shuffle(edit worn: Hats, people: [Person], edit rng: Rng) {
  claim moved_only(people, old worn, worn)

  for index, person in people { worn.swap(person, people[rng.below(index + 1)]) }
}
