// How the player has changed a challenge's lanes, and what that has cost.
import ../rules/lanes { Lanes, Pair }

pub const full_purse = 30

// `built` has the lanes that the challenge didn't start with, and `cut` the starting ones that are
// gone. Each is named from its lower end.
pub data Plan { built: Set<Pair>, cut: Set<Pair> } where built.size <= full_purse

pub fn Plan.new() -> Plan { Plan { built: Set(), cut: Set() } }

// What's left to spend.
pub fn Plan.purse(self) -> Size { full_purse - @built.size }

// A player could have made this plan from these starting lanes.
pub fn Plan.fits(self, starting: Lanes) -> Bool {
  @built.all(lane => lane.a < lane.b and can_buy(lane, starting))
    and @cut.all(lane => lane.a < lane.b and starting.join(lane.a, lane.b))
}

fn can_buy(lane: Pair, starting: Lanes) -> Bool {
  starting.are_neighbors(lane.a, lane.b) and not starting.join(lane.a, lane.b)
}

// The purse can pay for all of these lanes, if none of them has been paid for already.
pub fn Plan.can_afford(self, wanted: [Pair], starting: Lanes) -> Bool {
  wanted.count(lane => can_buy(lane, starting)) <= @purse()
}

// Pays for the lanes in turn, and skips those that it can't afford.
pub fn Plan.plus(self, drawn: [Pair], starting: Lanes) -> Plan {
  claim if @fits(starting) { result.fits(starting) }

  // A starting lane is always redrawn, and a new one is only refused for want of money.
  claim every lane in drawn {
    not result.cut.has(from_lower_end(lane))
      and if can_buy(lane, starting) {
        result.built.has(from_lower_end(lane)) or result.purse() == 0
      }
  }

  claim if @can_afford(drawn, starting) { result.adds_just(drawn, self, starting) }

  var built = copy @built, cut = copy @cut
  for done, lane in drawn {
    invariant built.size <= full_purse
    invariant built.size <= @built.size + drawn[..done].count(one => can_buy(one, starting))
    invariant every other: Pair {
      is_drawn = names(drawn[..done], other)
      is_wanted = @built.has(other) or (is_drawn and can_buy(other, starting))
      is_broke = built.size == full_purse and not @can_afford(drawn, starting)
      cut.has(other) == (@cut.has(other) and not is_drawn)
        and if built.has(other) { is_wanted } else { not is_wanted or is_broke }
    }

    cut.swap_remove(from_lower_end(lane))
    if can_buy(lane, starting) and built.size < full_purse { built.add(from_lower_end(lane)) }
  }

  Plan { built, cut }
}

spec fn names(listed: [Pair], lane: Pair) -> Bool {
  lane.a <= lane.b and (listed.has(lane) or listed.has(Pair { a: lane.b, b: lane.a }))
}

pub spec fn Plan.adds_just(self, drawn: [Pair], before: Plan, starting: Lanes) -> Bool {
  every lane: Pair {
    @built.has(lane) == (before.built.has(lane) or (names(drawn, lane) and can_buy(lane, starting)))
      and @cut.has(lane) == (before.cut.has(lane) and not names(drawn, lane))
  }
}

pub fn Plan.minus(self, severed: [Pair], starting: Lanes) -> Plan {
  claim if @fits(starting) { result.fits(starting) }

  var built = copy @built, cut = copy @cut
  for lane in severed {
    built.swap_remove(from_lower_end(lane))
    if starting.join(lane.a, lane.b) { cut.add(from_lower_end(lane)) }
  }

  Plan { built, cut }
}

fn from_lower_end(lane: Pair) -> Pair { Pair { a: min(lane.a, lane.b), b: max(lane.a, lane.b) } }

// They're in order, so that nothing about a run depends on the order of drawing.
pub fn Plan.lanes(self, starting: Lanes) -> Lanes {
  proved require @fits(starting)
  claim @is_laid_as(result, starting)

  var laid = starting.plus(@built.keys())
  spec uncut = laid
  cut = @cut.keys()
  for done, lane in cut {
    invariant laid.neighbors == starting.neighbors and laid.lack_just(cut[..done], uncut)

    laid.cut(lane.a, lane.b)
  }

  prove every lane: Pair {
    if lane.a < lane.b {
      uncut.join(lane.a, lane.b) == (starting.join(lane.a, lane.b) or @built.has(lane))
    }
  }

  prove every lane: Pair {
    if lane.a < lane.b {
      laid.join(lane.a, lane.b) == (uncut.join(lane.a, lane.b) and not @cut.has(lane))
    }
  }

  laid.in_order()
}

// The lanes that are new are just those that were paid for, so there are never more than thirty.
pub spec fn Plan.is_laid_as(self, laid: Lanes, starting: Lanes) -> Bool {
  laid.neighbors == starting.neighbors
    and laid.are_in_order()
    and @built.size + @purse() == 30
    and every lane: Pair {
      if lane.a < lane.b {
        laid.join(lane.a, lane.b)
          == if starting.join(lane.a, lane.b) { not @cut.has(lane) } else { @built.has(lane) }
      }
    }
}

pub proof fn lays_what_it_adds(
  plans: (Plan, Plan),
  laid: (Lanes, Lanes),
  drawn: [Pair],
  starting: Lanes,
) {
  require plans.0.is_laid_as(laid.0, starting) and plans.1.is_laid_as(laid.1, starting)
  require plans.1.adds_just(drawn, plans.0, starting)
  claim laid.1.add_just(drawn, laid.0)

  prove every lane: Pair {
    if lane.a < lane.b {
      laid.1.join(lane.a, lane.b)
        == (laid.0.join(lane.a, lane.b)
          or (names(drawn, lane) and starting.are_neighbors(lane.a, lane.b)))
    }
  }
}
