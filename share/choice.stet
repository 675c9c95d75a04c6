// What a performer asks for in a city.

pub type Choice = sharing | private_room | no_bed

// What each person on tour has chosen for one city, by their id.
pub type Choices = Map<Text, Choice>
