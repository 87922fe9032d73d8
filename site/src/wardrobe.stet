// What each hat looks like, and where it is between one beat and the next. None of this affects
// the rules.
import shading { Rgb, Vec2, mix, random, srgb }
import ./art/pictures { Picture }
import ./flight { Flight }
import ./island/island { Island }
import ./rules/hats { Hat, Hats }

// A hat glides from `from` to `to` over one beat. `pride` eases toward 1.0 while it's at home, and
// `haste` while it's on the move. `quirk` is a random number from 0.0 to 1.0 that sets it apart.
pub data Look {
  color: Rgb,
  quirk: F32,
  from: Vec2,
  to: Vec2,
  pride: F32 = 0,
  haste: F32 = 0,
  flight: Flight? = none,
}

pub type Wardrobe { pub readonly looks: List<Look> }

pub fn Wardrobe.new(isle: Island, worn: Hats, picture: Picture) -> Wardrobe {
  Wardrobe {
    looks: List.filled_by(worn.count(), hat => {
      at = isle.place_of(worn.wearer_of[hat])
      Look { color: dye(isle, hat, picture), quirk: random(hat + 5000), from: at, to: at }
    }),
  }
}

// The crown is always gold, and the baker's cap is always white.
fn dye(isle: Island, hat: Hat, picture: Picture) -> Rgb {
  if hat == isle.king { return srgb(0xffcc22) }
  if hat == isle.baker { return srgb(0xffffff) }
  picture.color_at(isle.place_of(hat))
}

// Sends each hat toward whoever has it now.
pub fn Wardrobe.hand_over(edit self, isle: Island, worn: Hats) {
  for hat, edit look in @looks {
    look.from = look.to
    look.to = isle.place_of(worn.wearer_of[hat])
  }
}

// The gale's rain runs the dye, so the hats come down in the colors of this picture.
pub fn Wardrobe.blow_away(edit self, isle: Island, worn: Hats, picture: Picture, progress: F32) {
  for hat, edit look in @looks {
    look.take_off(
      Flight.in_gale(hat, look.place(progress), look.shade()),
      isle.place_of(worn.wearer_of[hat]),
    )
    look.color = dye(isle, hat, picture)
  }
}

pub fn Wardrobe.whirl(edit self, hat: Hat, eye: Vec2, landing: Vec2, progress: F32) {
  edit look = @looks[hat]
  look.take_off(Flight.in_gust(hat, look.place(progress), look.shade(), eye), landing)
}

fn Look.take_off(edit self, path: Flight, landing: Vec2) {
  (@flight, @from, @to) = (path, landing, landing)
}

pub fn Wardrobe.step(edit self, worn: Hats, seconds: F32) {
  easing = 1 - (seconds * -7).exp()
  for hat, edit look in @looks {
    if edit look.flight is some(path) {
      path.done += seconds / path.seconds
      if path.done < 0 { continue }
      if path.done >= 1 { look.flight = none }
    }

    look.pride = mix(look.pride, if worn.wearer_of[hat] == hat { 1 } else { 0 }, easing)
    look.haste = mix(look.haste, if look.from == look.to { 0 } else { 1 }, easing)
  }
}

// Each of a pair keeps to its own side of the lane, so that both can be seen as they pass.
pub fn Look.place(self, progress: F32) -> Vec2 {
  aside = (@to - @from).normalize_or_zero().perpendicular()
  carried = @from.mix(@to, progress) + aside * (progress * (1 - progress))
  @flight?.place(carried) else carried
}

pub fn Look.shade(self) -> Rgb {
  if @flight is some(path) { path.color.mix(@color, path.change()) } else { @color }
}

pub fn Look.height(self) -> F32 { @flight?.height() else 0 }
