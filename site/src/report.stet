// What the page says about the town.
import ./island/names
import ./world { World }

pub data Report { home: Int, population: Int, beats: Int, headline: Text, gossip: Text }

pub fn Report.new(world: World) -> Report {
  claim never panics

  Report {
    home: world.town.hats.count_home(),
    population: world.town.population(),
    beats: world.beats,
    headline: headline(world),
    gossip: gossip(world),
  }
}

fn headline(world: World) -> Text {
  match world.phase {
    :calm => "A fine day, but the wind is rising…"
    :gale => "A gale! Hold on to your hats!"
    :sorting => advice(world) else "Everyone is connected. More lanes can ease the busy routes."
    :stalled => "No more hats can get home. Draw a lane, or wait for the carpenters."
    :festival => "Every hat is home. It's {world.picture.title}!"
  }
}

fn advice(world: World) -> Text? {
  gap = try world.gap
  who = gap.people.with_noun("person is", "people are")
  needed = if world.isle.is_bridge(gap.lane) { "bridge" } else { "lane" }
  "{who} cut off. Draw a {needed} at {world.isle.spots[gap.lane.b].quarter.title}!"
}

// News of the person whom the player is following.
fn gossip(world: World) -> Text {
  (person, worn) = (world.followed, world.town.hats.worn_by[world.followed])
  name = capitalized(names.of_person(person, world.isle))
  if worn == person { return "{name} has the right hat." }
  own = if person == world.isle.king { "His crown" } else { "Their own" }
  whereabouts = match world.followed_way() {
    some(way) => "is {(way.size - 1).with_noun("lane", "lanes")} away"
    none => "has no way home"
  }

  "{name} has {names.of_hat(worn, world.isle)}. {own} {whereabouts}."
}

fn capitalized(name: Str) -> Text { name[..1].upper_ascii() + name[1..] }
