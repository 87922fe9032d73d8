// The proof that every hat gets home in any town. watching.stet carries it over to the world that
// the page plays.
import ./hats { Hat, Person }
import ./lanes { Lanes, Pair }
import ./town { Town }
import ./walks { can_walk, connect_everyone, has_no_walk_between_trees }

// Leaves the lanes alone, and plays one beat for each list of wishes, whatever they ask for.
pub fn leave_alone(edit town: Town, beats: [List<Pair>]) {
  spec before = old town
  spec is_long_enough = beats.size >= before.population() * before.population()

  claim if is_long_enough and connect_everyone(before.lanes) { town.hats.are_all_home() }

  // Even in a town that's in pieces, each hat that has a way home gets there.
  claim every hat, wearer in before.hats.wearer_of {
    if is_long_enough and can_walk(before.lanes, wearer, hat) { town.hats.worn_by[hat] == hat }
  }

  claim never panics
  claim terminates

  for played, wishes in beats {
    invariant town.is_at_rest()
      or town.work_left() + played <= town.population() * town.population()

    _ = town.beat(wishes)
  }

  prove every hat, wearer in before.hats.wearer_of {
    if can_walk(before.lanes, wearer, hat) { before.goal.wearer_of[hat] == hat }
  } by {
    is_headed_home(before, hat)
  }
}

pub proof fn is_headed_home(town: Town, hat: Hat) {
  require hat < town.population()
  claim if can_walk(town.lanes, town.hats.wearer_of[hat], hat) { town.goal.wearer_of[hat] == hat }

  has_no_walk_between_trees(town, town.hats.wearer_of[hat], hat)
}
