// What Undo goes back to.

const most_changes = 50

// `earlier` has whatever is being edited, as it was just before each change, with the latest last.
// A change `is_under_way` from the first thing that it alters until it's ended.
pub type History<T: Owned> { pub readonly earlier: List<T>, pub readonly is_under_way: Bool }
  claim @earlier.size <= most_changes and not (@is_under_way and @earlier.is_empty())

pub fn History.new<T: Owned>() -> History<T> { History { earlier: [], is_under_way: false } }

// Call this just before the player alters anything.
pub fn History.remember<T: Copy + Owned>(edit self, before: T) {
  if @is_under_way { return }
  if @earlier.size == most_changes { @earlier.remove(0) }
  @earlier.push(before)
  @is_under_way = true
}

pub fn History.end_change(edit self) { @is_under_way = false }

pub fn History.go_back(edit self) -> T? {
  @end_change()
  @earlier.pop()
}
