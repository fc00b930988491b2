// Applies the learned patterns to a word that wasn't learned from.

import ./bits { Spelling, spare_bits }
import ./cuts { Affix, Cut, Span, allowed_sides, cuts_of }
import ./options { Options }
import ./proposals { Evidence }
import ./search { Pattern }

// A new word has a single link to go on, and no documents to catch a mistake. So it needs this many
// bits more than a word that was learned from, or "forest" would be a form of "for".
const margin_bits = 3.0

// Another form that a word would have, if it follows a pattern.
pub data Analogy {
  form: Text,
  // Where the stem is in the word that was asked about.
  stem: Span,
  spare_bits: F64,
  // Whether at least half of the words with the same affix have this form too.
  is_usual: Bool,
}

pub type Analogies {
  spelling: Spelling,
  options: Options,
  affixes: Map<Affix, AffixUse>,
  patterns: List<Paradigm>,
}

// How many words have an affix, and which patterns do.
data AffixUse { carriers: Int, patterns: List<Size> = [] }

// A pattern without its list of stems.
data Paradigm { affixes: List<Affix>, stem_count: Int }

pub fn Analogies.new(evidence: Evidence, patterns: [Pattern]) -> Analogies {
  var affixes = Map.of(evidence.candidates.affixes, candidate => {
    (candidate.affix, AffixUse { carriers: candidate.carriers })
  })

  paradigms = patterns.map(pattern => Paradigm {
    affixes: pattern.affixes.map(text => Affix { side: pattern.side, text }),
    stem_count: pattern.stems.size,
  })

  for at, paradigm in paradigms {
    for affix in paradigm.affixes { affixes[affix].patterns.push(at) }
  }

  affixes.retain((_, affix_use) => not affix_use.patterns.is_empty())
  Analogies { spelling: evidence.spelling, options: evidence.options, affixes, patterns: paradigms }
}

// Returns the forms that a word may have. Each passes the learner's test of a stem, with a margin.
pub fn Analogies.for_word(self, word: Str) -> List<Analogy> {
  allowed_sides(@options.sides)
    .flat_map(side => { cuts_of(word, side, @options).flat_map(cut => @for_cut(cut)) })
}

fn Analogies.for_cut(self, cut: Cut) -> List<Analogy> {
  own = @affixes.get(cut.affix) else return []

  // Two affixes can be together in several patterns, each time for different stems.
  var stems_shared = Map<Affix, Int>()
  for at in own.patterns {
    for other in @patterns[at].affixes {
      if other != cut.affix {
        stems_shared.get_or_insert(other, 0) += @patterns[at].stem_count
      }
    }
  }

  stem_bits = @spelling.stem_bits(cut.stem)
  start = cut.affix.stem_start()
  stems_shared.filter_map((other, shared) => {
    carriers = min(own.carriers, @affixes[other].carriers)
    spare = spare_bits(stem_bits, shared, carriers, @options.caution)
    if spare <= margin_bits { return none }

    Analogy {
      form: other.attach(cut.stem),
      stem: Span { start, end: start + cut.stem.size },
      spare_bits: spare,
      is_usual: 2 * shared >= own.carriers,
    }
  })
}
