// Where everyone stands. The crowd is a honeycomb, which canals split into five quarters. Places
// are measured from the king, with y running down, and neighbors on land are 1.0 apart.
import shading { Vec2, noise, vec2 }
import ../rules/hats { Person }
import ../rules/lanes { Pair }

const row_height: F32 = 0.866
const last_row = 32
const last_column = 45

// The roads' keys and the signposts' distances have room for this many.
pub const most_people = 10_000

// A quarter has the people who are nearest to its heart. They're all moved by `drift`, which opens
// the canals and leaves those on opposite banks as neighbors.
pub table Quarter | title: Str      | heart: Vec2    | drift: Vec2 {
  castle          | "Castle Square" | vec2(0, 0)     | vec2(0, 0)
  bakers          | "Bakers' Row"   | vec2(-33, -11) | vec2(-2.2, -1.1)
  weavers         | "Weavers' End"  | vec2(33, -9)   | vec2(2.2, -1.1)
  fishers         | "Fishmarket"    | vec2(-33, 9)   | vec2(-2.2, 1.1)
  orchard         | "Orchard Green" | vec2(33, 11)   | vec2(2.2, 1.1)
}

pub data Spot { at: Vec2, quarter: Quarter }

// People are numbered in rows from the top, so drawing them in order puts the nearer ones in front.
pub type Island {
  pub readonly spots: List<Spot>,
  pub readonly neighbors: List<List<Person>>,
  pub readonly king: Person,
  pub readonly baker: Person,
}
  claim @neighbors.size == @spots.size and max(@king, @baker) < @spots.size <= most_people
  claim every others in @neighbors {
    every other in others { other < @spots.size }
  }

// A cell of the honeycomb. Its x counts half steps, so x and y are both odd or both even.
pub data Cell { x: Int, y: Int }

pub fn Cell.place(self) -> Vec2 { vec2(F32(@x) / 2, F32(@y) * row_height) }

// Enough cells to cover the crowd and the shore.
pub fn honeycomb() -> List<Cell> {
  var cells = List<Cell>()
  for y in -last_row..=last_row {
    for x in -2 * last_column..=2 * last_column {
      if (x + y) % 2 == 0 { cells.push(Cell { x, y }) }
    }
  }

  cells
}

const sides: [(Int, Int); 6] = [(2, 0), (1, 1), (-1, 1), (-2, 0), (-1, -1), (1, -1)]

pub fn Island.new() -> Island {
  var people = Map<Cell, Person>()
  for cell in honeycomb() {
    invariant every _, person in people { person < people.size }

    if beyond_crowd(cell.place()) < 0 and not people.has(cell) { people[cell] = people.size }
  }

  if not (0 < people.size <= most_people) { panic("the crowd is empty or too large") }
  spots = people.map((cell, _) => spot_for(cell.place()))
  neighbors = people.map((cell, _) => sides.filter_map(((x, y)) => people.get(Cell {
    x: cell.x + x,
    y: cell.y + y,
  })))

  Island {
    king: nearest(spots, vec2(0, 0)),
    baker: nearest(spots, vec2(-30, -14)),
    spots,
    neighbors,
  }
}

// Roughly how far a place is outside the crowd, before the quarters drift. The crowd's outline is
// between an ellipse and a rectangle.
pub fn beyond_crowd(at: Vec2) -> F32 {
  outward = ((at.x / 37.8).powi(4) + (at.y / 22).powi(4)).sqrt().sqrt()
  (outward - 1) * max(at.length() / max(outward, 0.01), 22)
}

pub fn spot_for(at: Vec2) -> Spot {
  meander = vec2(noise(at * 0.09 + 7), noise(at * 0.09 + 31)) * 5 - 2.5
  quarter = Quarter.all.min_by(each_one => (at + meander - each_one.heart).length())
    else panic("no quarters")
  Spot { at: at + quarter.drift, quarter }
}

fn nearest(spots: [Spot], place: Vec2) -> Person {
  require spots.size > 0
  claim result < spots.size

  var best: Person = 0
  for person, spot in spots {
    if (spot.at - place).length_squared() < (spots[best].at - place).length_squared() {
      best = person
    }
  }

  best
}

pub fn Island.population(self) -> Size { @spots.size }

pub fn Island.place_of(self, person: Person) -> Vec2 { @spots[person].at }

// The nearest person to a place, if anyone is within reach of it.
pub fn Island.person_near(self, place: Vec2, reach: F32) -> Person? {
  person = nearest(@spots, place)
  if (@place_of(person) - place).length() <= reach { person } else { none }
}

pub fn Island.is_bridge(self, lane: Pair) -> Bool {
  @spots[lane.a].quarter != @spots[lane.b].quarter
}

// The bridges that could be built from this person.
pub fn Island.bridges_from(self, a: Person) -> List<Pair> {
  @neighbors[a].map(b => Pair { a, b }).filter(lane => @is_bridge(lane))
}
