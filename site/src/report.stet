// What the page says about the town.
import ./challenge/attempt { Attempt, Stage }
import ./challenge/challenges { Challenge }
import ./game { Game }
import ./island/names
import ./world/world { World }

pub data Report { home: Int, population: Int, beats: Int, headline: Text, gossip: Text }

pub fn Report.new(world: World) -> Report {
  claim never panics

  Report {
    home: world.town.hats.count_home(),
    population: world.town.population(),
    beats: world.beats,
    headline: headline(world),
    gossip: gossip(world),
  }
}

pub fn Report.of(played: Game) -> Report {
  :challenge(attempt) = played else return Report(played.world())
  if attempt.ahead is some(ahead) {
    return Report { ..Report(ahead), headline: "Skipping to the end…" }
  }

  Report { ..Report(attempt.world), headline: challenge_headline(attempt) }
}

fn challenge_headline(attempt: Attempt) -> Text {
  match attempt.stage {
    :planning => match advice(attempt.world) {
      none => "Everyone is connected. Start when ready."
      some(words) if attempt.can_start() => "{words}, or Start and leave it to the carpenters."
      some(words) => "{words}! The purse can't pay for the carpenters."
    }
    :running if attempt.repaired == 0 => "The hats are on their way!"
    :running => {
      built = attempt.repaired.with_noun("lane", "lanes")
      "The carpenters built {built}. The hats are on their way!"
    }
    :finished => headline(attempt.world)
  }
}

fn headline(world: World) -> Text {
  match world.phase {
    :calm => "A fine day, but the wind is rising…"
    :gale => "A gale! Hold on to your hats!"
    :sorting => advice(world).map(words => "{words}!")
      else "Everyone is connected. More lanes can ease the busy routes."
    :stalled => "No more hats can get home. Draw a lane, or wait for the carpenters."
    :festival => "Every hat is home. It's {world.picture.title}!"
  }
}

// The caller ends the sentence.
fn advice(world: World) -> Text? {
  gap = try world.gap
  who = gap.people.with_noun("person is", "people are")
  needed = if world.isle.is_bridge(gap.lane) { "bridge" } else { "lane" }
  "{who} cut off. Draw a {needed} at {world.isle.spots[gap.lane.b].quarter.title}"
}

// News of the person whom the player is following.
fn gossip(world: World) -> Text {
  (person, worn) = (world.followed, world.town.hats.worn_by[world.followed])
  name = capitalized(names.of_person(person, world.isle))
  if worn == person { return "{name} has the right hat." }
  own = if person == world.isle.king { "His crown" } else { "Their own" }
  "{name} has {names.of_hat(worn, world.isle)}. {own} {whereabouts(world)}."
}

fn whereabouts(world: World) -> Text {
  (some(distance), some(way)) =
    (world.followed_distance(), world.followed_way()) else return "has no way home"
  (away, route) = ("is {distance.with_noun("lane", "lanes")} away", way.size - 1)
  if route > distance { "{away}, but its route takes {route.with_commas()}" } else { away }
}

fn capitalized(name: Str) -> Text { name[..1].upper_ascii() + name[1..] }

// How a challenge stands. Unlike the news, it's brought up to date on every frame.
pub data Standing {
  challenge: Challenge,
  stage: Stage,
  purse: Int,
  can_start: Bool,
  can_skip: Bool,
  score: Int?,
  jam: Text?,
}

pub fn Standing.of(played: Game) -> Standing? {
  :challenge(attempt) = played else return none
  Standing {
    challenge: attempt.challenge,
    stage: attempt.stage,
    purse: attempt.plan.purse(),
    can_start: attempt.can_start(),
    can_skip: attempt.can_skip(),
    score: attempt.score(),
    jam: news_of_jam(attempt),
  }
}

fn news_of_jam(attempt: Attempt) -> Text? {
  jam = try attempt.jam_to_show()
  name = names.of_person(jam.busiest[0], attempt.world.isle)
  "The five busiest are ringed. {capitalized(name)} swapped on {jam.percent}% of the beats."
}
