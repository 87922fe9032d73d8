// What people and their hats are called.
import ../rules/hats { Hat, Person }
import ./island { Island }

const first_names: List<Text> = words_of("""
  Ada Agnes Alban Alice Amos Anil Asha Basil Bea Bran Cecily Chidi Clara Colm Dora Edda Edwin Elias
  Elsa Emeka Esme Farid Felix Fern Gil Greta Hana Hugo Ida Idris Ines Ivo Jas Joan Jory Kit Lars
  Leila Lew Mabel Mei Milo Nadia Ned Nell Odo Olive Omar Osric Peg Piers Quill Rafe Rosa Sana Silas
  Tam Tilda Una Wat Yara
  """)

const trades: List<Text> = words_of("""
  apothecary archer astronomer barber beekeeper bellringer boatwright bookbinder brewer butcher
  carpenter carter chandler cheesemaker clerk clockmaker cobbler cook cooper cutler draper drummer
  dyer falconer farrier fiddler fishmonger fletcher florist gardener glazier glover goatherd
  goldsmith grocer hatter herald innkeeper jester juggler lamplighter locksmith mason miller painter
  piper poet potter printer ratcatcher ropemaker saddler scribe shepherd tailor tanner thatcher
  tinker weaver
  """)

fn words_of(text: Str) -> List<Text> {
  var words = List<Text>()
  for word in text.words() { words.push(word) }
  words
}

// The two lists' sizes have no common factor, so no two people get the same name.
pub fn of_person(person: Person, isle: Island) -> Text {
  if person == isle.king { return "the king" }
  if person == isle.baker { return "the baker" }
  "{first_names[person * 17 % first_names.size]} the {trades[person * 23 % trades.size]}"
}

pub fn of_hat(hat: Hat, isle: Island) -> Text {
  if hat == isle.king { return "the crown" }
  if hat == isle.baker { "the baker's cap" } else { "{of_person(hat, isle)}'s hat" }
}

test "everyone has a name of their own" {
  isle = Island()
  names = List.filled_by(isle.population(), person => of_person(person, isle))
  expect Set.of(names).size == isle.population()
}
