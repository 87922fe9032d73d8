// Where a finished run was busiest.
import ../rules/hats { Person }

const most_marked = 5

// `busiest` begins with whoever swapped most, who did so on `percent` of the beats, rounded down.
pub data Jam { busiest: List<Person>, percent: Int }

// `swaps` has a count for each person. A tie goes to the one who has the lower number.
pub fn Jam.new(swaps: [Int], beats: Int) -> Jam {
  require swaps.size >= most_marked and beats > 0
  claim result.busiest.size == 5 and result.busiest.all_distinct(person => person)
  claim every person in result.busiest {
    every other, count in swaps {
      result.busiest.has(other)
        or count < swaps[person]
        or (count == swaps[person] and person < other)
    }
  }

  claim every count in swaps { count <= swaps[result.busiest[0]] }

  everyone: List<Person> = List.filled_by(swaps.size, person => person)
  ranked = everyone.sorted_by(person => (-swaps[person], person))
  Jam { busiest: ranked[..most_marked], percent: swaps[ranked[0]] * 100 / beats }
}

test Jam.new {
  [3, 199, 3, 0, 7, 3, 3], 200 => Jam { busiest: [1, 4, 0, 2, 5], percent: 99 }
}
