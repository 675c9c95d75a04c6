// What a performer asks for in a city.

pub type Choice = sharing | private_room | no_bed

// What each person on tour has chosen for one city, by their id.
pub type Choices = Map<Text, Choice>

pub fn sharers(choices: Choices) -> List<Text> {
  claim result.size == choices.count((_, choice) => choice == :sharing)
  claim every id: Text { result.has(id) == (choices.get(id) == :sharing) }

  choices.keys().filter(id => choices.get(id) == :sharing)
}
