// Tries out the links of a pattern together, before any of them is made.
//
// Two stems can reach the same family through joined words. So links that are each harmless alone
// may still bring together two words that have to stay apart.

must only panic explicitly

import ./kinship { Kinship, Pair }

// This holds only the families that the links touch, so its cost doesn't depend on the others.
pub type Plan {
  families: Set<Size>,
  // What would become of those families. Each is a word here, numbered by its place in `families`.
  outcome: Kinship,
}
  claim @outcome.word_count() == @families.size

// Two words have the same fate exactly when the plan would leave them in one family.
pub spec fn Plan.fate(self, word: Int, kinship: Kinship) -> Int {
  family = kinship.family(word)
  if @families.position(family) is some(place) { -2 - @outcome.family(place) } else { family }
}

// Whether the plan keeps apart each two of its families that have to be.
pub spec fn Plan.is_about(self, kinship: Kinship) -> Bool {
  every pair in kinship.apart {
    if @families.position(kinship.family(pair.first)) is some(first)
        and @families.position(kinship.family(pair.second)) is some(second) {
      any kept in @outcome.apart {
        kept.first == first and kept.second == second
          or kept.first == second and kept.second == first
      }
    }
  }
}

pub proof fn keeps_pairs_apart(plan: Plan, kinship: Kinship) {
  require plan.is_about(kinship)

  claim every pair in kinship.apart {
    plan.fate(pair.first, kinship) != plan.fate(pair.second, kinship)
  }
}

// Whether each family has the same place as before, and none has left another.
spec fn Plan.grew_from(self, before: Plan) -> Bool {
  @outcome.grew_from(before.outcome) and every family in before.families {
    @families.position(family) == before.families.position(family)
  }
}

pub fn Plan.new() -> Plan {
  claim every kinship: Kinship { result.is_about(kinship) }

  Plan { families: Set(), outcome: Kinship(0) }
}

// Plans to put some words in one family, and returns true. If that, with what's already planned,
// would bring together a pair that has to stay apart, it returns false instead.
pub fn Plan.try_unite(edit self, words: [Size], kinship: Kinship) -> Bool {
  proved require every word in words { word < kinship.word_count() }
  proved require @is_about(kinship)

  claim @is_about(kinship)
  claim if result {
    every word in words { @fate(word, kinship) == @fate(words[0], kinship) }
  }

  claim every a in 0..kinship.word_count() {
    every b in 0..kinship.word_count() {
      if (old self).fate(a, kinship) == (old self).fate(b, kinship) {
        @fate(a, kinship) == @fate(b, kinship)
      }
    }
  }

  var places = List<Size>()
  for at, word in words {
    invariant @is_about(kinship) and @grew_from(old self) and places.size == at
    invariant every i, place in places { @families.position(kinship.family(words[i])) == place }

    places.push(@place_for(kinship.family_of(word), kinship))
  }

  @outcome.try_unite_all(places)
}

// Returns a family's place, and adds the family first if it's new.
fn Plan.place_for(edit self, family: Size, kinship: Kinship) -> Size {
  proved require family < kinship.word_count() and @is_about(kinship)

  claim @is_about(kinship) and @grew_from(old self) and @families.position(family) == result

  if @families.position(family) is some(place) { return place }

  avoided = kinship.places_avoided(family, @families)
  place = @families.size
  @families.add(family)
  @outcome.add_word()
  spec added = @outcome
  for done, other in avoided {
    invariant identical(@outcome.partition, added.partition)
    invariant every pair in added.apart { @outcome.apart.has(pair) }
    invariant every i in 0..done {
      any pair in @outcome.apart { pair.first == place and pair.second == avoided[i] }
    }

    @outcome.keep_apart(Pair { first: place, second: other })
  }

  prove every pair in kinship.apart {
    every other in 0..place {
      if kinship.lies_between(pair, family, (old @families).key_at(other)) { avoided.has(other) }
    }
  }

  place
}
