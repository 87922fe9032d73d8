import shading { vec2 }
import ../game { Game, Request }
import ../helpers { after_first_gale, drag, marked_lane }
import ../rules/hats { Person }
import ./attempt { Attempt }
import ./helpers as challenge_helpers { news_of, tap_lane, watch_to_the_end }
import ./plan { Plan }

test "the first challenge is the town as the first gale leaves a fresh page" {
  fresh = after_first_gale()
  setup = Challenge.lost_bridge.setup(fresh.world.isle)
  expect fresh.world.beats == 0
    and setup.hats == fresh.world.town.hats
    and setup.lanes == fresh.world.town.lanes
  expect Challenge.lost_bridge.picture == fresh.world.picture
}

test "there's one challenge for each picture" {
  expect Challenge.all.map(challenge => challenge.picture) == Picture.all
}

test "each starts with the king in the baker's cap, and the same after any other play" {
  set_time_limit(3m)
  var played = Game()
  for request in [Request.order(:gale), :order(:lay_out(:maze))] { played.obey(request) }
  for challenge in reverse Challenge.all {
    for _ in 0..30 { played.step(0.25, :gallop) }
    played.obey(:pick(challenge, Plan()))
    world = played.world()
    expect world.town == Attempt(challenge).world.town and world.beats == 0
    expect world.town.hats.worn_by[world.isle.king] == world.isle.baker
    expect world.town.hats.count_home() < 10 and world.picture == challenge.picture
    played.obey(:start)
  }
}

test "the marked lanes alone earn one star, and Start's carpenters build just those, at their price" {
  set_time_limit(5m)
  (challenge, built, score, news) = each(
    (Challenge.lost_bridge, 1, 2697, "The carpenters built 1 lane. "),
    (Challenge.five_islands, 4, 2705, "The carpenters built 4 lanes. "),
    (Challenge.maze, 0, 2487, ""),
    (Challenge.narrow_bridges, 1, 1180, "The carpenters built 1 lane. "),
    (Challenge.high_street, 0, 2333, ""),
    (Challenge.landslide, 14, 2630, "The carpenters built 14 lanes. "),
  )
  var attempt = Attempt(challenge), by_hand = Attempt(challenge)
  lanes = attempt.world.town.lanes.all().size
  for _ in 0..built { tap_lane(edit by_hand, marked_lane(by_hand.world)) }
  expect by_hand.world.gap is none

  attempt.start()
  expect attempt.plan == by_hand.plan and attempt.world.town == by_hand.world.town
  expect attempt.world.town.lanes.all().size == lanes + built and attempt.world.beats == 0
  expect news_of(attempt).headline == "{news}The hats are on their way!"
  expect watch_to_the_end(edit attempt) == score and challenge.stars_for(score) == 1
  attempt.try_again()
  expect attempt.can_undo() == (built > 0)
}

test "a plan that a search found earns three stars, but only two in High Street" {
  set_time_limit(5m)
  (challenge, score, stars) = each(
    (Challenge.lost_bridge, 1359, 3),
    (Challenge.five_islands, 1505, 3),
    (Challenge.maze, 1775, 3),
    (Challenge.narrow_bridges, 517, 3),
    (Challenge.high_street, 1852, 2),
    (Challenge.landslide, 1686, 3),
  )
  var attempt = Attempt(challenge)
  for (a, b) in good_plan(challenge) { tap_lane(edit attempt, Pair { a, b }) }
  expect attempt.world.gap is none
  expect watch_to_the_end(edit attempt) == score and challenge.stars_for(score) == stars
}

test "in High Street, a second street earns three stars only if it's near the king" {
  set_time_limit(5m)
  (east, score, stars) = each((3, 1572, 3), (10, 1824, 2), (15, 1971, 1))
  var attempt = Attempt(:high_street)
  drag(edit attempt, :draw, [vec2(F32(east), -13), vec2(F32(east), 13)])
  expect watch_to_the_end(edit attempt) == score and attempt.challenge.stars_for(score) == stars
}

// A few minutes of hill climbing found each of these.
fn good_plan(challenge: Challenge) -> List<(Person, Person)> {
  match challenge {
    :lost_bridge => [
      (1175, 1176), (1184, 1259), (1240, 1315), (1277, 1353), (1423, 1424), (1488, 1564),
      (1555, 1631), (1556, 1631), (1559, 1635), (1636, 1711), (1651, 1652), (1708, 1783),
      (1709, 1784), (1715, 1791), (1787, 1862), (1793, 1794), (1854, 1855), (1856, 1932),
      (1859, 1860), (1864, 1939), (1865, 1940), (1879, 1954), (2086, 2087), (2088, 2089),
      (2089, 2164), (2453, 2454), (2675, 2749), (2745, 2746), (2776, 2850), (3123, 3124),
    ]
    :five_islands => [
      (414, 415), (865, 866), (867, 868), (1123, 1198), (1176, 1252), (1197, 1272),
      (1486, 1561), (1534, 1610), (1557, 1558), (1566, 1642), (1633, 1709), (1635, 1636),
      (1635, 1711), (1708, 1784), (1709, 1784), (1710, 1711), (1785, 1860), (1789, 1865),
      (1844, 1919), (1859, 1860), (1868, 1944), (1936, 1937), (1940, 2015), (2086, 2087),
      (2320, 2321), (2322, 2323), (2481, 2556), (2556, 2631), (2566, 2640), (3042, 3043),
    ]
    :maze => [
      (64, 118), (87, 142), (502, 503), (515, 516), (644, 718), (783, 784), (864, 938),
      (936, 937), (937, 938), (938, 1013), (1040, 1041), (1251, 1326), (1260, 1261),
      (1268, 1343), (1319, 1395), (1361, 1436), (1678, 1753), (1723, 1799), (1753, 1829),
      (2298, 2373), (2388, 2463), (2537, 2612), (2540, 2541), (2899, 2973), (3391, 3392),
      (3392, 3393),
    ]
    :narrow_bridges => [
      (49, 50), (674, 747), (1013, 1014), (1196, 1197), (1197, 1272), (1272, 1273),
      (1348, 1349), (1499, 1500), (1537, 1613), (1608, 1684), (1609, 1610), (1609, 1684),
      (1767, 1768), (1803, 1878), (1816, 1891), (1844, 1919), (1887, 1963), (1955, 2031),
      (1956, 2031), (1958, 2034), (2146, 2147), (2147, 2222), (2297, 2298), (2330, 2331),
      (2630, 2631), (2674, 2675), (2851, 2852), (2896, 2897), (2897, 2970), (2970, 2971),
    ]
    :high_street => [
      (387, 457), (1044, 1119), (1109, 1185), (1184, 1260), (1185, 1260), (1260, 1336),
      (1334, 1410), (1335, 1410), (1410, 1485), (1485, 1561), (1561, 1637), (1636, 1712),
      (1637, 1712), (1712, 1788), (1715, 1790), (1788, 1863), (1793, 1869), (1860, 1936),
      (1863, 1938), (1863, 1939), (1939, 2014), (2014, 2089), (2042, 2117), (2089, 2165),
      (2165, 2240), (2240, 2316), (2316, 2392), (2392, 2467), (2615, 2690), (2801, 2875),
    ]
    :landslide => [
      (163, 226), (287, 288), (814, 889), (1036, 1037), (1107, 1183), (1192, 1268),
      (1250, 1251), (1323, 1324), (1399, 1400), (1538, 1614), (1645, 1646), (1824, 1900),
      (1934, 2009), (2026, 2101), (2239, 2240), (2306, 2381), (2308, 2384), (2309, 2384),
      (2313, 2388), (2315, 2390), (2316, 2392), (2320, 2396), (2321, 2397), (2384, 2385),
      (2386, 2387), (2390, 2391), (2397, 2398), (2400, 2401), (2467, 2468), (2545, 2619),
    ]
  }
}

test "new lanes can make a score worse" {
  set_time_limit(3m)
  var attempt = Attempt(:maze)
  drag(edit attempt, :draw, [vec2(1.6, -2), vec2(14.6, -7.2)])
  expect attempt.plan.purse() == 19 and attempt.plan.cut.size == 0
  expect watch_to_the_end(edit attempt) == 2804
}
