test "thousands of people stand apart, and only those who are close are neighbors" {
  isle = Island()
  expect isle.population() > 3000
  for a, others in isle.neighbors {
    expect 2 <= others.size <= 6
    for b in others {
      gap = (isle.place_of(a) - isle.place_of(b)).length()
      expect isle.neighbors[b].has(a)
      expect if isle.is_bridge(Pair { a, b }) { 2 < gap < 4.1 } else { 0.99 < gap < 1.01 }
    }
  }
}

test "the king stands in the middle, the baker in Bakers' Row, and nobody in the sea" {
  isle = Island()
  expect isle.person_near(vec2(0.2, 0.1), 1) == isle.king
  expect isle.spots[isle.baker].quarter == :bakers
  expect isle.person_near(vec2(60, 0), 3) is none
}
