// Finds the stems and affixes that patterns could be made of.

must only panic explicitly

import ./cuts { Affix, Side, allowed_sides, cuts_of }
import ./options { Options }
import ./vocabulary { Vocabulary, text_at }

// Shorter affixes are often words by coincidence, as "a" is in Spanish.
const shortest_compound_part = 3

// A word, read as a stem and an affix. Each is a position: in the vocabulary, or in the candidates.
pub data Form { word: Size, stem: Size, affix: Size }

// All the forms of a stem have their affixes on its side.
pub data StemCandidate { text: Text, side: Side, forms: List<Form> = [] }

pub data AffixCandidate {
  affix: Affix,
  // How many words have this affix, whether or not any other word shares their stem.
  carriers: Int,
  forms: List<Form> = [],
}

// The affixes are in order of their carriers, fewest first, and a stem's forms are in that order
// too.
pub type Candidates {
  pub readonly stems: List<StemCandidate>,
  pub readonly affixes: List<AffixCandidate>,
  pub readonly words: ProofOnly<Set<Text>>,
}
  claim every at, stem in @stems {
    stem.forms.all_distinct(form => form.affix)
      and every form in stem.forms { form.stem == at and @is_real(form) }
  }

  claim every at, candidate in @affixes {
    candidate.forms.size <= candidate.carriers
      and every form in candidate.forms { form.affix == at and @is_real(form) }
  }

// Whether a form's stem and affix do make its word.
pub spec fn Candidates.is_real(self, form: Form) -> Bool {
  form.affix < @affixes.size
    and is_reading(form.word, form.stem, @affixes[form.affix].affix, @words, @stems)
}

pub spec fn is_reading(
  word: Int,
  stem: Int,
  affix: Affix,
  words: Set<Text>,
  stems: [StemCandidate],
) -> Bool {
  0 <= word < words.size
    and 0 <= stem < stems.size
    and stems[stem].side == affix.side
    and affix.makes(stems[stem].text, text_at(words, word))
}

// What's known about an affix from the words that have it. A form is a word and a stem.
data Tally { carriers: Int = 0, uses: i128 = 0, forms: List<(Size, Size)> = [] }

spec fn Tally.is_true(self, affix: Affix, words: Set<Text>, stems: [StemCandidate]) -> Bool {
  @forms.size <= @carriers
    and @forms.all_distinct(((word, _)) => word)
    and every (word, stem) in @forms { is_reading(word, stem, affix, words, stems) }
}

pub fn Candidates.new(vocabulary: Vocabulary, options: Options) -> Candidates {
  claim identical(result.words, vocabulary.words)

  var stems = List<StemCandidate>(), ranked = List<(Affix, Tally)>()
  for side in allowed_sides(options.sides) {
    invariant every (affix, tally) in ranked { tally.is_true(affix, vocabulary.words, stems) }

    var tallies = tally_side(vocabulary, side, options, edit stems)
    tallies.retain((affix, tally) => {
      tally.forms.size >= options.min_stems and not is_compound_part(affix, tally, vocabulary)
    })

    ranked.append(tallies.into_list())
  }

  ranked.sort_by_int(((_, tally)) => tally.carriers)
  var candidates = Candidates { stems, affixes: [], words: proof_only(vocabulary.words) }
  for (affix, tally) in ranked { candidates.add_affix(affix, tally) }

  candidates
}

// Adds the stems of one side to the list, and tallies the affixes of that side.
fn tally_side(
  vocabulary: Vocabulary,
  side: Side,
  options: Options,
  edit stems: List<StemCandidate>,
) -> Map<Affix, Tally> {
  claim stems.size >= old stems.size
  claim every at, stem in stems {
    if at < old stems.size { identical(stem, (old stems)[at]) } else { stem.forms.is_empty() }
  }

  claim every affix, tally in result { tally.is_true(affix, vocabulary.words, stems) }

  texts = branching_stems(vocabulary.words, side)
  first_stem = stems.size
  stems.append(texts.map(text => StemCandidate { text, side }))

  var tallies = Map<Affix, Tally>()
  for word in 0..vocabulary.words.size {
    invariant every affix, tally in tallies {
      tally.is_true(affix, vocabulary.words, stems)
        and every (other, _) in tally.forms { other < word }
    }

    cuts = cuts_of(vocabulary.words.key_at(word), side, options)
    for at, cut in cuts {
      invariant every affix, tally in tallies { tally.is_true(affix, vocabulary.words, stems) }
      invariant every affix, tally in tallies {
        every (other, _) in tally.forms {
          other < word or other == word and any i in 0..at { cuts[i].affix == affix }
        }
      }

      edit tally = tallies.get_or_insert(cut.affix, Tally {})
      tally.carriers += 1
      tally.uses += vocabulary.counts[word]
      if texts.position(cut.stem) is some(stem) { tally.forms.push((word, first_stem + stem)) }
    }
  }

  tallies
}

fn Candidates.add_affix(edit self, affix: Affix, tally: Tally) {
  proved require tally.is_true(affix, @words, @stems)

  claim identical(@words, old @words) and @stems.size == old @stems.size
  claim every at, stem in @stems {
    stem.text == (old @stems)[at].text and stem.side == (old @stems)[at].side
  }

  forms = tally.forms.map(((word, stem)) => Form { word, stem, affix: @affixes.size })

  // One stem makes only one word with this affix.
  prove every i, form in forms {
    every j in 0..i { form.word != forms[j].word }
  }

  prove @words.keys().all_distinct(word => word)
  prove every i, form in forms {
    every j in 0..i { text_at(@words, form.word) != text_at(@words, forms[j].word) }
  }

  prove every form in forms {
    affix.makes(@stems[form.stem].text, text_at(@words, form.word))
  }

  prove forms.all_distinct(form => form.stem)
  for done, form in forms {
    invariant @stems.size == old @stems.size
    invariant every at, stem in @stems {
      stem.text == (old @stems)[at].text
        and stem.side == (old @stems)[at].side
        and stem.forms.all_distinct(each => each.affix)
        and every each in stem.forms {
          each.stem == at and ((old self).is_real(each) or any i in 0..done { forms[i] == each })
        }
    }

    @stems[form.stem].forms.push(form)
  }

  @affixes.push(AffixCandidate { affix, carriers: tally.carriers, forms })
}

// An ending that's used more as a word of its own, like the "name" of "filename", makes compounds
// and not forms of one word.
fn is_compound_part(affix: Affix, tally: Tally, vocabulary: Vocabulary) -> Bool {
  affix.text.char_count() >= shortest_compound_part and vocabulary.count_of(affix.text) > tally.uses
}

// Returns each text after which two words go different ways, or before which they do. Only such a
// text can be the whole stem of several words. Each is shared by two neighbors in sorted order.
fn branching_stems(words: Set<Text>, side: Side) -> Set<Text> {
  var ordered = words.keys()
  if side is :prefix { ordered.sort_by(word => word.bytes.reversed()) }

  var stems = Set<Text>()
  for at in 1..ordered.size {
    stems.add(match side {
      :suffix => ordered[at - 1].common_prefix(ordered[at])
      :prefix => ordered[at - 1].common_suffix(ordered[at])
    })
  }

  stems
}
