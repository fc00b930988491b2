// Tries out the links of a pattern together, before any of them is made.
//
// Two stems can reach the same family through joined words. So links that are each harmless alone
// may still bring together two words that have to stay apart.

must only panic explicitly

import ./kinship { Kinship, Pair }

// This holds only the families that the links touch, so its cost doesn't depend on the others.
pub type Plan {
  families: Set<Size>,
  // What would become of those families. Each is a word here, numbered by its place in `families`.
  outcome: Kinship,
}
  claim @outcome.word_count() == @families.size

pub fn Plan.new() -> Plan { Plan { families: Set(), outcome: Kinship(0) } }

// Plans to put some words in one family, and returns true. If that, with what's already planned,
// would bring together a pair that has to stay apart, it returns false instead.
pub fn Plan.try_unite(edit self, words: [Size], kinship: Kinship) -> Bool {
  proved require every word in words { word < kinship.word_count() }

  var places = List<Size>()
  for word in words { places.push(@place_for(kinship.family_of(word), kinship)) }

  @outcome.try_join_all(places)
}

// Returns a family's place, and adds the family first if it's new.
fn Plan.place_for(edit self, family: Size, kinship: Kinship) -> Size {
  proved require family < kinship.word_count()

  if @families.position(family) is some(place) { return place }

  avoided = kinship.places_avoided(family, @families)
  place = @families.size
  @families.add(family)
  @outcome.add_word()
  for other in avoided { @outcome.keep_apart(Pair { first: place, second: other }) }

  place
}
