// The rules for a new word, which is any that wasn't learned from.

part of model

// What the patterns make of a word that wasn't learned from.
data Interpretation { basis: Basis, stem: Span, relatives: List<Text> = [] }

fn Model.interpret_new_word(self, word: Str) -> Interpretation {
  claim result.stem.fits(word) and result.basis is not :learned
  claim has_no_repeats(result.relatives)
  claim if result.basis is :guessed {
    every form in result.relatives { not @family_of.has(form) }
  }

  claim every (first, second) in @separations {
    not (result.relatives.has(first) and result.relatives.has(second))
  }

  claim not @tie_index.separates_from_any(word, other => result.relatives.has(other))

  // An inferred word has the stem and the family of its commonest link, and no word that it's
  // separated from has that family.
  claim if result.basis is :inferred {
    @commonest_link(@analogies.for_word(word)) is some(link)
      and result.stem == link.stem
      and @family(link.form)?.words == result.relatives
      and not @is_separated_from_family(word, @family_of[link.form])
  }

  alone = Interpretation { basis: :unknown, stem: Span { start: 0, end: word.size } }
  prove alone.stem.fits(word)
  analogies = @analogies.for_word(word)
  if @commonest_link(analogies) is some(link) {
    family = @family_of[link.form]
    if @is_separated_from_family(word, family) { return alone }
    return Interpretation { basis: :inferred, stem: link.stem, relatives: @families[family].words }
  }

  // The longest affix is the most telling: "flurries" is likelier from "flurry" than "flurrie".
  guesses = analogies.filter(analogy => analogy.is_usual)
  stem = guesses.min_by(guess => guess.stem.end - guess.stem.start)?.stem else return alone
  forms = guesses.filter(guess => guess.stem == stem).map(guess => guess.form)
  prove every form in forms { not @family_of.has(form) }

  // A prefix and a suffix could spell the same form, as "ha" does of "haha".
  relatives = @without_separated_pairs(Set.of(forms))
  if relatives.is_empty() or @tie_index.separates_from_any(word, other => relatives.has(other)) {
    return alone
  }

  Interpretation { basis: :guessed, stem, relatives }
}

// Leaves out both words of each separation that's between two of these.
fn Model.without_separated_pairs(self, words: Set<Text>) -> List<Text> {
  claim has_no_repeats(result) and every word in result { words.has(word) }
  claim every (first, second) in @separations { not (result.has(first) and result.has(second)) }

  words.keys().filter(word => not @tie_index.separates_from_any(word, other => words.has(other)))
}

// Whether a word is separated from one that's in a family, or from a new one that's linked to it.
fn Model.is_separated_from_family(self, word: Str, family: Size) -> Bool {
  @tie_index.separates_from_any(word, other => @own_or_linked_family(other) == family)
}

// Returns the position of a word's family. For a new word, that's the one that it would be linked
// to if it had no separations.
fn Model.own_or_linked_family(self, word: Str) -> Size? {
  @family_of.get(word) else @family_of.get((try @commonest_link(@analogies.for_word(word))).form)
}

// Returns the analogy that leads to the commonest learned word, since a rare one may be a typo. In
// a tie, the one that's likeliest to hold wins.
fn Model.commonest_link(self, analogies: [Analogy]) -> Analogy? {
  claim if result is some(link) {
    (any each in analogies { identical(each, link) }) and @is_commonest(link, analogies)
  } else {
    every analogy in analogies { not @family_of.has(analogy.form) }
  }

  links = analogies.filter(analogy => @family_of.has(analogy.form))
  highest = try links.map(link => @vocabulary.count_of(link.form)).max()
  links.filter(link => @vocabulary.count_of(link.form) == highest).max_by(link => link.spare_bits)
}

// Whether an analogy leads to a learned word, and none of the others leads to a commoner one.
spec fn Model.is_commonest(self, link: Analogy, analogies: [Analogy]) -> Bool {
  @family_of.has(link.form) and every other in analogies {
    if @family_of.has(other.form) {
      @vocabulary.count_of(other.form) <= @vocabulary.count_of(link.form)
    }
  }
}
