// Applies the learned patterns to a word that wasn't learned from.

must only panic explicitly

import ./bits { Spelling, spare_bits }
import ./cuts { Affix, Cut, Span, allowed_sides, cuts_of }
import ./options { Options }
import ./proposals { SearchSpace }
import ./search { Pattern, has_candidates }

// A new word has a single link to go on, and no documents to catch a mistake. So it needs this many
// bits more than a word that was learned from, or "forest" would be a form of "for".
const new_word_margin_bits = 3.0

// Another form that a word would have, if it follows a pattern.
pub data Analogy {
  form: Text,
  // Where the stem is in the word that was asked about.
  stem: Span,
  spare_bits: F64,
  // Whether at least half of the words with the same affix have this form too.
  is_usual: Bool,
}

pub type Analogies {
  spelling: Spelling,
  options: Options,
  affixes: Map<Affix, AffixUse>,
  patterns: List<Paradigm>,
}
  claim every _, affix_use in @affixes {
    every at in affix_use.patterns { at < @patterns.size }
  }
  claim every paradigm in @patterns {
    every affix in paradigm.affixes { @affixes.has(affix) }
  }

// How many words have an affix, and which patterns do.
data AffixUse { carriers: Int, patterns: List<Size> = [] }

// A pattern without its list of stems.
data Paradigm { affixes: List<Affix>, stem_count: Int }

// Whether each paradigm's affixes have entries, and those of the first `done` have a pattern.
spec fn are_indexed(affixes: Map<Affix, AffixUse>, paradigms: [Paradigm], done: Int) -> Bool {
  (every _, affix_use in affixes {
    every at in affix_use.patterns { at < paradigms.size }
  })
    and every at, paradigm in paradigms {
      every affix in paradigm.affixes {
        affixes.get(affix) is some(found) and (at >= done or found.patterns.size > 0)
      }
    }
}

pub fn Analogies.new(space: SearchSpace, patterns: [Pattern]) -> Analogies {
  proved require every pattern in patterns { has_candidates(pattern, space) }

  var affixes = Map.of(space.candidates.affixes, candidate => {
    (candidate.affix, AffixUse { carriers: candidate.carriers })
  })

  paradigms = patterns.map(pattern => Paradigm {
    affixes: pattern.affixes.map(text => Affix { side: pattern.side, text }),
    stem_count: pattern.stems.size,
  })

  for at, paradigm in paradigms {
    invariant are_indexed(affixes, paradigms, at)

    for done, affix in paradigm.affixes {
      invariant are_indexed(affixes, paradigms, at)
      invariant every i in 0..done {
        affixes.get(paradigm.affixes[i]) is some(found) and found.patterns.size > 0
      }

      affixes[affix].patterns.push(at)
    }
  }

  affixes.retain((_, affix_use) => not affix_use.patterns.is_empty())
  Analogies { spelling: space.spelling, options: space.options, affixes, patterns: paradigms }
}

// Returns the forms that a word may have. Each passes the learner's test of a stem, with a margin.
pub fn Analogies.for_word(self, word: Str) -> List<Analogy> {
  claim every analogy in result { analogy.stem.fits(word) }

  allowed_sides(@options.sides)
    .flat_map(side => { cuts_of(word, side, @options).flat_map(cut => @for_cut(cut)) })
}

fn Analogies.for_cut(self, cut: Cut) -> List<Analogy> {
  claim every analogy in result {
    analogy.stem.start == cut.affix.stem_start()
      and analogy.stem.end == analogy.stem.start + cut.stem.size
  }

  own = @affixes.get(cut.affix) else return []

  // Two affixes can be together in several patterns, each time for different stems.
  var stems_shared = Map<Affix, i128>()
  for at in own.patterns {
    invariant every other, _ in stems_shared { @affixes.has(other) }

    for other in @patterns[at].affixes {
      invariant every seen, _ in stems_shared { @affixes.has(seen) }

      if other != cut.affix {
        stems_shared.get_or_insert(other, 0) += @patterns[at].stem_count
      }
    }
  }

  stem_bits = @spelling.stem_bits(cut.stem)
  start = cut.affix.stem_start()
  stems_shared.filter_map((other, shared) => {
    carriers = min(own.carriers, @affixes[other].carriers)
    spare = spare_bits(stem_bits, shared, carriers, @options.caution)
    if spare <= new_word_margin_bits { return none }

    Analogy {
      form: other.attach(cut.stem),
      stem: Span { start, end: start + cut.stem.size },
      spare_bits: spare,
      is_usual: shared >= own.carriers.ceil_div(2),
    }
  })
}
