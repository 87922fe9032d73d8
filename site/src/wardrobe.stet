// What each hat looks like, and where it is between one beat and the next. None of this affects
// the rules.
import shading { Rgb, Vec2, mix, random, srgb }
import ./art/pictures { Picture }
import ./flight { Flight, Likeness }
import ./island/island { Island }
import ./rules/hats { Hat, Hats, Person }

// A hat glides from `from` to `to` over one beat. `pride` eases toward 1.0 while it's at home, and
// `haste` while it's on the move. `quirk` is a random number from 0.0 to 1.0 that sets it apart.
pub data Look {
  color: Rgb,
  quirk: F32,
  from: Vec2,
  to: Vec2,
  pride: F32 = 0,
  haste: F32 = 0,
  flight: Flight? = none,
}

pub type Wardrobe { pub readonly looks: List<Look> }

// Every hat is drawn on its way to whoever wears it.
pub spec fn Wardrobe.heads_for(self, isle: Island, worn: Hats) -> Bool {
  @looks.size == worn.count()
    and worn.count() == isle.population()
    and every hat, look in @looks { identical(look.to, isle.place_of(worn.wearer_of[hat])) }
}

pub spec fn Wardrobe.starts_from(self, isle: Island, worn: Hats) -> Bool {
  @looks.size == worn.count()
    and worn.count() == isle.population()
    and every hat, look in @looks { identical(look.from, isle.place_of(worn.wearer_of[hat])) }
}

pub fn Wardrobe.new(isle: Island, worn: Hats, picture: Picture) -> Wardrobe {
  require worn.count() == isle.population()
  claim result.heads_for(isle, worn)

  Wardrobe {
    looks: List.filled_by(worn.count(), hat => {
      at = isle.place_of(worn.wearer_of[hat])
      Look { color: dye(isle, hat, picture), quirk: random(hat + 5000), from: at, to: at }
    }),
  }
}

// The crown is always gold, and the baker's cap is always white.
fn dye(isle: Island, hat: Hat, picture: Picture) -> Rgb {
  if hat == isle.king { return srgb(0xffcc22) }
  if hat == isle.baker { return srgb(0xffffff) }
  picture.color_at(isle.place_of(hat))
}

// Sends each hat toward whoever has it now.
pub fn Wardrobe.hand_over(edit self, isle: Island, worn: Hats) {
  require @looks.size == worn.count() and worn.count() == isle.population()
  claim @heads_for(isle, worn)
  claim every hat, look in @looks { identical(look.from, (old @looks)[hat].to) }

  for hat, edit look in @looks {
    look.from = look.to
    look.to = isle.place_of(worn.wearer_of[hat])
  }
}

// The gale's rain runs the dye, so the hats come down in the colors of this picture.
pub fn Wardrobe.blow_away(
  edit self,
  isle: Island,
  before: Hats,
  worn: Hats,
  picture: Picture,
  progress: F32,
) {
  require @looks.size == worn.count() and worn.count() == isle.population()
  require before.count() == worn.count()
  claim @heads_for(isle, worn)

  replaced = before.worn_by.map(hat => @likeness_of(hat))
  for hat, edit look in @looks {
    wearer = worn.wearer_of[hat]
    look.take_off(
      Flight.in_gale(hat, look.place(progress), look.shade(), replaced[wearer]),
      isle.place_of(wearer),
    )
    look.color = dye(isle, hat, picture)
  }
}

// Flies a hat to each of the people who were caught in a gust.
pub fn Wardrobe.whirl(
  edit self,
  isle: Island,
  before: Hats,
  worn: Hats,
  caught: [Person],
  eye: Vec2,
  progress: F32,
) {
  require @looks.size == worn.count() and worn.count() == isle.population()
  require before.count() == worn.count()
  claim @looks.size == worn.count()
  claim every hat, wearer in worn.wearer_of {
    identical(
      @looks[hat].to,
      if caught.has(wearer) { isle.place_of(wearer) } else { (old @looks)[hat].to },
    )
  }

  replaced = caught.map(person => @likeness_of(before.worn_by[person]))
  for done, person in caught {
    invariant @looks.size == worn.count()
    invariant every hat, wearer in worn.wearer_of {
      identical(
        @looks[hat].to,
        if caught[..done].has(wearer) { isle.place_of(wearer) } else { (old @looks)[hat].to },
      )
    }

    hat = worn.worn_by[person]
    edit look = @looks[hat]
    look.take_off(
      Flight.in_gust(hat, look.place(progress), look.shade(), eye, replaced[done]),
      isle.place_of(person),
    )
  }
}

// Each hat fades in on its new head, in place of the one that was there.
pub fn Wardrobe.fade_to(edit self, isle: Island, before: Hats, worn: Hats) {
  require @looks.size == worn.count() and worn.count() == isle.population()
  require before.count() == worn.count()
  claim @heads_for(isle, worn)

  replaced = before.worn_by.map(hat => @likeness_of(hat))
  for hat, edit look in @looks {
    wearer = worn.wearer_of[hat]
    look.take_off(
      Flight.fade_in(isle.place_of(wearer), look.color, replaced[wearer]),
      isle.place_of(wearer),
    )
  }
}

// Early in a fade, a hat still looks more like the one that it's replacing.
fn Wardrobe.likeness_of(self, hat: Hat) -> Likeness {
  look = @looks[hat]
  if look.flight is some(path) and path.change() < 0.5 { return path.replaces }
  Likeness { hat, color: look.color, pride: look.pride }
}

fn Look.take_off(edit self, path: Flight, landing: Vec2) {
  (@flight, @from, @to) = (path, landing, landing)
}

pub fn Wardrobe.step(edit self, worn: Hats, seconds: F32) {
  claim @looks.size == old @looks.size
  claim every hat, look in old @looks {
    identical(@looks[hat].from, look.from) and identical(@looks[hat].to, look.to)
  }

  easing = 1 - (seconds * -7).exp()
  for hat, edit look in @looks {
    if edit look.flight is some(path) {
      path.done += seconds / path.seconds
      if path.done < 0 { continue }
      if path.done >= 1 { look.flight = none }
    }

    look.pride = mix(look.pride, if worn.wearer_of[hat] == hat { 1 } else { 0 }, easing)
    look.haste = mix(look.haste, if look.from == look.to { 0 } else { 1 }, easing)
  }
}

// Each of a pair keeps to its own side of the lane, so that both can be seen as they pass.
pub fn Look.place(self, progress: F32) -> Vec2 {
  aside = (@to - @from).normalize_or_zero().perpendicular()
  carried = @from.mix(@to, progress) + aside * (progress * (1 - progress))
  @flight?.place(carried) else carried
}

// As it would be if it had already come down.
pub fn Look.landed(self) -> Look { Look { ..self, flight: none } }

pub fn Look.shade(self) -> Rgb {
  if @flight is some(path) { path.color.mix(@color, path.change()) } else { @color }
}

pub fn Look.height(self) -> F32 { @flight?.height() else 0 }
