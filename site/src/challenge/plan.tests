import random
import ../rules/helpers { lanes_among }

test "a drag pays in the order that it passes, and still redraws a starting lane for nothing" {
  starting = lanes_among(40, [(38, 39)])
  street = List.filled_by(39, k => Pair { a: k + 1, b: k })
  plan = Plan().minus([Pair { a: 39, b: 38 }], starting).plus(street[..5] + street, starting)
  expect plan.purse() == 0
  expect plan.lanes(starting).all()
    == List.filled_by(30, k => Pair { a: k, b: k + 1 }) + [Pair { a: 38, b: 39 }]
}

test "a plan doesn't fit if it has a lane that no player could have built or cut" {
  starting = Lanes([[1], [0, 2], [1]]).plus([Pair { a: 0, b: 1 }])
  (a, b) = (each(0..4), each(0..4))
  expect Plan { ..Plan(), built: Set.of([Pair { a, b }]) }.fits(starting) == ((a, b) == (1, 2))
  expect Plan { ..Plan(), cut: Set.of([Pair { a, b }]) }.fits(starting) == ((a, b) == (0, 1))
}

test "through any drawing and cutting, a plan agrees with plain lanes and a count of coins" {
  var rng = random.new(each(0..8))
  starting = lanes_among(12, List.filled_by(11, k => (k, k + 1)))
  var plan = Plan(), model = copy starting, coins = 30, refusals = 0
  for _ in 0..400 {
    (a, b) = (rng.below(12), rng.below(12))
    price = if a == b or starting.join(a, b) { 0 } else { 1 }
    if rng.below(3) == 0 {
      plan = plan.minus([Pair { a, b }], starting)
      if model.join(a, b) { coins += price }
      model.cut(a, b)
    } else {
      plan = plan.plus([Pair { a, b }], starting)
      if price > coins {
        refusals += 1
      } else if not model.join(a, b) {
        coins -= price
        model.draw(a, b)
      }
    }

    expect plan.purse() == coins
      and plan.fits(starting)
      and plan.lanes(starting) == model.in_order()
  }

  expect refusals > 0
}
