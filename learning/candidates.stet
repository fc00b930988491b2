// Finds the stems and affixes that patterns could be made of.

import ./cuts { Affix, Side, allowed_sides, cuts_of }
import ./options { Options }
import ./vocabulary { Vocabulary }

// Shorter affixes are often words by coincidence, as "a" is in Spanish.
const shortest_compound_part = 3

// A word, read as a stem and an affix. Each is a position: in the vocabulary, or in the candidates.
pub data Form { word: Size, stem: Size, affix: Size }

pub data StemCandidate { text: Text, forms: List<Form> = [] }

pub data AffixCandidate {
  affix: Affix,
  // How many words have this affix, whether or not any other word shares their stem.
  carriers: Int,
  forms: List<Form> = [],
}

// The affixes are in order of their carriers, fewest first, and a stem's forms are in that order
// too. All the forms of a stem have their affixes on the same side.
pub data Candidates { stems: List<StemCandidate> = [], affixes: List<AffixCandidate> = [] }

// What's known about an affix from the words that have it.
data Tally { carriers: Int = 0, uses: Int = 0, forms: List<(Size, Size)> = [] }

pub fn Candidates.new(vocabulary: Vocabulary, options: Options) -> Candidates {
  var candidates = Candidates {}, tallies = Map<Affix, Tally>()
  for side in allowed_sides(options.sides) {
    stems = branching_stems(vocabulary.words, side)
    first_stem = candidates.stems.size
    for text in stems { candidates.stems.push(StemCandidate { text }) }

    for word in 0..vocabulary.words.size {
      for cut in cuts_of(vocabulary.words.key_at(word), side, options) {
        edit tally = tallies.get_or_insert(cut.affix, Tally {})
        tally.carriers += 1
        tally.uses += vocabulary.counts[word]
        if stems.position(cut.stem) is some(stem) { tally.forms.push((word, first_stem + stem)) }
      }
    }
  }

  tallies.retain((affix, tally) => {
    tally.forms.size >= options.min_stems and not is_compound_part(affix, tally, vocabulary)
  })

  var ranked = tallies.into_list()
  ranked.sort_by_int(((_, tally)) => tally.carriers)
  for (affix, tally) in ranked { candidates.add_affix(affix, tally) }
  candidates
}

fn Candidates.add_affix(edit self, affix: Affix, tally: Tally) {
  forms = tally.forms.map(((word, stem)) => Form { word, stem, affix: @affixes.size })
  for form in forms { @stems[form.stem].forms.push(form) }
  @affixes.push(AffixCandidate { affix, carriers: tally.carriers, forms })
}

// An ending that's used more as a word of its own, like the "name" of "filename", makes compounds
// and not forms of one word.
fn is_compound_part(affix: Affix, tally: Tally, vocabulary: Vocabulary) -> Bool {
  affix.text.char_count() >= shortest_compound_part and vocabulary.count_of(affix.text) > tally.uses
}

// Returns each text after which two words go different ways, or before which they do. Only such a
// text can be the whole stem of several words. Each is shared by two neighbors in sorted order.
fn branching_stems(words: Set<Text>, side: Side) -> Set<Text> {
  var ordered = words.keys()
  if side is :prefix { ordered.sort_by(word => word.bytes.reversed()) }

  var stems = Set<Text>()
  for at in 1..ordered.size {
    stems.add(match side {
      :suffix => ordered[at - 1].common_prefix(ordered[at])
      :prefix => ordered[at - 1].common_suffix(ordered[at])
    })
  }

  stems
}
