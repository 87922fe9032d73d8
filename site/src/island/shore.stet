// The land that rings the crowd, and what stands on it. It's only scenery.
import random
import shading { Vec2, noise, smoothstep, vec2 }
import ./island { beyond_crowd, honeycomb, spot_for }

pub type Kind = tree | cottage | windmill | castle | boat

// `at` is where it meets the ground. `variety` is from 0.0 to 1.0, and picks its color.
pub data Prop { kind: Kind, at: Vec2, size: F32, variety: F32 = 0 }

const landmarks: List<Prop> = [
  Prop { kind: :castle, at: vec2(0, -22.9), size: 2.9 },
  Prop { kind: :windmill, at: vec2(-36.2, -20.4), size: 2.2 },
  Prop { kind: :windmill, at: vec2(36.4, -20.2), size: 2.0, variety: 0.4 },
  Prop { kind: :windmill, at: vec2(41.6, 8), size: 1.9, variety: 0.7 },
]

// The shore wanders in and out, and is widest behind the castle.
fn shore_width(at: Vec2) -> F32 {
  1.7 + noise(at * 0.17 + 50) * 1.9 + smoothstep(9, 3, (at - vec2(0, -25)).length()) * 1.2
}

// A point in each cell of dry land.
pub fn land() -> List<Vec2> {
  honeycomb()
    .filter(cell => beyond_crowd(cell.place()) < shore_width(cell.place()))
    .map(cell => spot_for(cell.place()).at)
}

// From the back to the front.
pub fn props() -> List<Prop> {
  var rng = random.new(4)
  var placed = copy landmarks
  var sites = honeycomb().map(cell => cell.place()).filter(is_site)
  rng.shuffle(edit sites)
  for site in sites {
    at = spot_for(site).at + vec2(0, 0.4)
    if placed.any(other => (other.at - at).length() < other.size * 0.92) { continue }
    kind: Kind = if noise(site * 0.22) + F32(rng.float()) * 0.4 > 0.68 { :cottage } else { :tree }
    placed.push(Prop { kind, at, size: 0.9 + F32(rng.float()) * 0.35, variety: F32(rng.float()) })
  }

  placed.sorted_by(prop => prop.at.y)
}

fn is_site(at: Vec2) -> Bool { 0.9 < beyond_crowd(at) < shore_width(at) - 0.5 }

// Boats sail slowly round the island.
pub fn boats(time: F32) -> List<Prop> {
  List.filled_by(7, k => {
    angle = F32(k) * 0.9 + time * (0.008 + F32(k) * 0.001)
    at = vec2(angle.cos(), angle.sin())
    outward = (1.28 + F32(k % 3) * 0.05) / (at.x.powi(4) + at.y.powi(4)).pow(0.25)
    Prop { kind: :boat, at: at * vec2(36, 23.2) * outward, size: 1.2, variety: F32(k) / 7 }
  })
}
