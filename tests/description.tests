// Works out the length of a vocabulary's description from a model's public patterns, with none of
// the learner's code or figures.
//
// A description has two parts. The first is a set of words that are spelled out, one for each group
// that the patterns link. The second spells each pattern's affixes, and says which of the words
// with its rarest affix take the pattern.

import wordfamilies { Model, Options, Pattern }

import ./languages { Trial, links_made }
import ./samples { corpus_of, english, inflected }

data Lexicon { words: List<Text>, symbol_uses: Map<Char?, Int>, min_stem_size: Int }

// None is the mark that ends a text.
fn symbols(text: Str) -> List<Char?> { text.chars.map(letter => some(letter)) + [none] }

fn Lexicon.new(model: Model, options: Options) -> Lexicon {
  words = model.families.flat_map(family => family.words)
  var symbol_uses = Map<Char?, Int>()
  for symbol in words.flat_map(word => symbols(word)) { symbol_uses.increment(symbol) }
  Lexicon { words, symbol_uses, min_stem_size: options.min_stem_size }
}

// One place in the code is kept for a letter that no word has.
fn Lexicon.spelling_bits(self, text: Str) -> F64 {
  places = F64(@symbol_uses.values().sum() + 1)
  symbols(text).sum(symbol => -(F64(@symbol_uses[symbol]) / places).log2())
}

fn ordering_bits(count: Int) -> F64 { List.filled_by(count, at => F64(at + 1).log2()).sum() }

fn Lexicon.pattern_bits(self, pattern: Pattern) -> F64 {
  carriers = pattern.affixes.map(affix => @words.count(word => {
    stem = if pattern.side is :suffix { word.strip_suffix(affix) } else { word.strip_prefix(affix) }
    stem is some(text) and text.char_count() >= @min_stem_size
  }))

  among = carriers.min() else panic("a pattern has affixes")
  chosen = pattern.stems.size
  how_many = F64(among + 1).log2()
  which = ordering_bits(among) - ordering_bits(chosen) - ordering_bits(among - chosen)
  pattern.affixes.sum(affix => @spelling_bits(affix)) + how_many + which
}

fn Lexicon.groups(self, patterns: [Pattern]) -> List<List<Text>> {
  var groups: List<List<Text>> = @words.map(word => [word])
  for pattern in patterns {
    for linked in links_made(pattern) {
      united = groups.filter(group => group.any(word => linked.has(word))).flat_map(group => group)
      groups.retain(group => not united.has(group[0]))
      groups.push(united)
    }
  }

  groups
}

fn Lexicon.description_bits(self, patterns: [Pattern]) -> F64 {
  spelled = @groups(patterns).map(group => {
    group.map(word => @spelling_bits(word)).min_by(bits => bits) else panic("no group is empty")
  })

  spelled.sum() - ordering_bits(spelled.size) + patterns.sum(pattern => @pattern_bits(pattern))
}

// Returns how much longer the description would be without one of the patterns.
fn Lexicon.saving(self, patterns: [Pattern], at: Size) -> F64 {
  @description_bits(patterns[..at] + patterns[at + 1..]) - @description_bits(patterns)
}

fn expect_every_pattern_to_pay(model: Model, options: Options) {
  lexicon = Lexicon(model, options)
  for at, pattern in model.patterns {
    // It saved at least what it says when it was accepted, and the later ones didn't undo that.
    expect lexicon.saving(model.patterns[..at + 1], at) >= pattern.saved_bits > 0.0
    expect lexicon.saving(model.patterns, at) > 0.0
  }
}

test "each pattern of a made-up language shortens its description" (trial: Trial) {
  set_time_limit(120s)
  expect_every_pattern_to_pay(trial.language().learn(trial.options()), trial.options())
}

test "so does a pattern that barely pays" {
  options = Options { min_stems: 2, min_stem_size: 1, caution: 1 }
  words = inflected(each("a b", "a b c", "ab cd", "abc def"), each("_ _x", "_ _xyz", "_w _x _y"))
  others = inflected(each("", "g h i j", "g h i j k l m n o p q r"), "_gx _gxyz _gw _gy")
  expect_every_pattern_to_pay(Model.learn(corpus_of("{words} {others}"), options), options)
}

test "a pattern's figure is its saving, less what the learner doesn't count" {
  // Each word here is in at most one pattern.
  model = Model.learn(corpus_of(english()))
  lexicon = Lexicon(model, Options {})
  expect model.patterns.size == 3
  for pattern in model.patterns {
    // The learner takes no credit for the affixes that the words no longer spell out.
    endings = pattern.affixes.map(affix => lexicon.spelling_bits(affix) - lexicon.spelling_bits(""))
    cheapest = endings.min_by(bits => bits) else panic("a pattern has affixes")
    affix_bits = F64(pattern.stems.size) * (endings.sum() - cheapest)

    // It also prices each word's place in the list as if the list never got shorter.
    count = lexicon.words.size
    unlisted = pattern.stems.size * (pattern.affixes.size - 1)
    place_bits =
      F64(unlisted) * F64(count).log2() - ordering_bits(count) + ordering_bits(count - unlisted)

    expect (lexicon.saving([pattern], 0) - affix_bits - place_bits - pattern.saved_bits).abs()
      < 1e-6
  }
}

test "this measure can find that a pattern doesn't pay" {
  options = Options { min_stems: 2, min_stem_size: 1 }
  others = inflected("c d e f g h i j k l m n o p q r", "_x _y")
  model = Model.learn(corpus_of("ax ay bx by {others.replace("y", "zy")}"), options)
  wasteful = Pattern {
    side: :suffix,
    affixes: ["x", "y"],
    stems: Set.of(["a", "b"]),
    saved_bits: 1.0,
  }

  expect Lexicon(model, options).saving([wasteful], 0) < 0.0
}
