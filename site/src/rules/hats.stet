// Who is wearing which hat. People are numbered from 0, and a hat has its owner's number.

pub type Person = Size
pub type Hat = Size

pub type Hats { pub readonly worn_by: List<Hat>, pub readonly wearer_of: List<Person> }
  // Everyone wears exactly one hat, and every hat is on exactly one head.
  claim @worn_by.size == @wearer_of.size
  claim every person in 0..@worn_by.size {
    @worn_by[person] < @worn_by.size and @wearer_of[@worn_by[person]] == person
  }
  claim every hat in 0..@worn_by.size {
    @wearer_of[hat] < @worn_by.size and @worn_by[@wearer_of[hat]] == hat
  }

// Everyone starts in their own hat.
pub fn Hats.new(count: Size) -> Hats {
  claim result.count() == count and result.are_all_home()

  own: List<Size> = List.filled_by(count, person => person)
  Hats { worn_by: own, wearer_of: own }
}

pub fn Hats.count(self) -> Size { @worn_by.size }

pub spec fn Hats.are_all_home(self) -> Bool {
  every person in 0..@count() { @worn_by[person] == person }
}

pub fn Hats.count_home(self) -> Size {
  claim (result == @count()) == @are_all_home()

  var home: Size = 0
  for person, hat in @worn_by {
    if hat == person { home += 1 }
  }

  home
}

pub fn Hats.swap(edit self, a: Person, b: Person) {
  require a < @count() and b < @count()
  claim @count() == old @count()
  claim @worn_by[a] == (old @worn_by)[b] and @worn_by[b] == (old @worn_by)[a]
  claim every other in 0..@count() {
    other == a or other == b or @worn_by[other] == (old @worn_by)[other]
  }

  @wearer_of.swap(@worn_by[a], @worn_by[b])
  @worn_by.swap(a, b)
}
