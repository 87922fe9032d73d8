import shading { vec2 }
import test_tabs
import ./free_play { FreePlay }
import ./helpers { drag, ring }
import ./island/strokes { Stroke }
import ./rules/hats { Person }
import ./ui/helpers as page_helpers { open_challenge, shown, skip_ahead, tap_at }

test "the gossip is of whoever was tapped, and a tap at sea goes back to the king" {
  var free = FreePlay(1)
  free.obey(:follow(free.world.isle.place_of(free.world.isle.baker)))
  expect gossip(free.world) == "The baker has the right hat."

  free.obey(:follow(vec2(60, 0)))
  free.obey(:gale)
  free.obey(:lay_out(:bare))
  expect gossip(free.world) == "The king has the baker's cap. His crown has no way home."
  expect advice(free.world) == "3,570 people are cut off. Draw a lane at Castle Square"
}

test "the crown's distance counts the lanes between it and the king" {
  var free = FreePlay(1)
  free.obey(:gale)
  free.obey(:lay_out(:old_town))
  var here = free.world.town.hats.wearer_of[free.world.isle.king], count = 0
  while here != free.world.isle.king {
    here = free.world.town.routes.nodes[here].parent
    count += 1
  }

  expect gossip(free.world) == "The king has the baker's cap. His crown is {count} lanes away."
}

test "the advice counts everyone who's cut off, however many groups they're in" {
  var free = FreePlay(1)
  free.obey(:gale)
  free.obey(:lay_out(:old_town))
  free.obey(:cut(Stroke { from: vec2(8, -25), to: vec2(9, 25) }))
  expect advice(free.world) is some(words) and words.starts_with("1,387 people are cut off")
}

test "a hat's distance is the shortest along lanes, and a longer route is given beside it" {
  var attempt = Attempt(:narrow_bridges)
  for (place, ending) in [
    (vec2(-37.7, -1.97), "Their own is 1 lane away, but its route takes 12."),
    (vec2(5, 0), "Their own is 22 lanes away."),
    (vec2(5.5, 0.866), "Their own has no way home."),
    (vec2(0, 0), "His crown is 32 lanes away."),
  ] {
    attempt.obey(:follow(place))
    expect gossip(attempt.world).ends_with(ending)
  }
}

// A slow model: it spreads out from a person a lane at a time, until it comes to their hat.
fn lanes_to_hat(world: World) -> Int? {
  var seen = Set.of([world.followed]), edge: List<Person> = [world.followed], count = 0
  while not edge.has(world.town.hats.wearer_of[world.followed]) {
    beyond = Set.of(edge.flat_map(person => world.town.lanes.exits[person]))
    edge = []
    for person in beyond {
      if not seen.has(person) { edge.push(person) }
      seen.add(person)
    }

    if edge.is_empty() { return none }
    count += 1
  }

  count
}

test "whoever is followed, in any challenge, the words agree with a slow search and the thread" {
  set_time_limit(5m)
  var attempt = Attempt(Challenge.all[each(0..6)])
  drag(edit attempt, :draw, ring())
  for person in 0..attempt.world.isle.population() by 23 {
    attempt.obey(:follow(attempt.world.isle.place_of(person)))
    route = (attempt.world.followed_way()?.size else 0) - 1
    expect gossip(attempt.world).ends_with(match lanes_to_hat(attempt.world) {
      none => " has no way home."
      some(0) => " has the right hat."
      some(count) if count == route => " is {count.with_noun("lane", "lanes")} away."
      some(count) => " is {count.with_noun("lane", "lanes")} away, but its route takes {route}."
    })
  }
}

test "in Narrow bridges, 1,015 hats have a route that's longer than their distance" {
  set_time_limit(5m)
  var attempt = Attempt(:narrow_bridges), news = List<Text>()
  for person in 0..attempt.world.isle.population() {
    attempt.obey(:follow(attempt.world.isle.place_of(person)))
    news.push(gossip(attempt.world))
  }

  phrases = [" away, but its route takes ", " away.", " has no way home.", " has the right hat."]
  expect phrases.map(phrase => news.count(words => words.contains(phrase))) == [1015, 1591, 964, 1]
}

test "the page gives the distance and the route of a hat that's tapped with Look" with test_tabs {
  set_time_limit(12m)
  tab = open_challenge("Narrow bridges")
  tab.click("Look")
  tap_at(tab, vec2(11.5, -19.92))
  skip_ahead(tab, 1s)
  expect shown(tab, ".gossip")
    == "Una the cook has Bea the fletcher's hat. Their own is 3 lanes away, but its route takes 48."
}
