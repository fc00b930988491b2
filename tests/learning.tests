import wordfamilies { Corpus, Model, Options, Pieces, Sides }

import ./samples { corpus_of, english, example_with, inflected, relatives }

test "forms of a word are a family, and lookalikes aren't" {
  model = Model.learn(corpus_of(english()))
  expect relatives(model, "walked") == "walk walked walking walks"
  expect relatives(model, "dance") == "dance danced dances dancing"
  expect relatives(model, "river") == "river rivers"
  expect relatives(model, "thing") == "thing" and relatives(model, "glass") == "glass"
  expect model.family("swim") is none
}

test "a family has its stem, its commonest word first, and the pattern behind it" {
  model = Model.learn(corpus_of("{english()} walking walking walks"))
  family = model.family("walk") else panic("walk was learned from")
  expect family.stem == "walk" and family.words == ["walking", "walks", "walk", "walked"]

  [only] = family.patterns else panic("one pattern is enough for walk")
  pattern = model.patterns[only]
  expect pattern.side == :suffix and pattern.affixes == ["", "ed", "ing", "s"]
  expect pattern.stems.keys() == ["climb", "jump", "paint", "print", "walk"]
}

test "a word's pieces have its family's stem" {
  model = Model.learn(corpus_of(english()))
  expect model.pieces("dances") == Pieces { prefix: "", stem: "danc", suffix: "es" }
  expect model.pieces("glass") == Pieces { prefix: "", stem: "glass", suffix: "" }
  expect model.pieces("") == Pieces { prefix: "", stem: "", suffix: "" }
}

test "a pattern needs as many stems as were asked for, however common its words are" {
  words = inflected("garden window table", "_ _s")
  corpus = corpus_of("{words} ".repeat(50))
  expect Model.learn(corpus, Options { min_stems: 3 }).patterns.size == 1
  expect Model.learn(corpus, Options { min_stems: 4 }).patterns.is_empty()
}

test "a pattern that costs more than it saves is left out" {
  // Two letters are all that there is to save here, and the affix takes five to write down.
  options = Options { min_stems: 2, min_stem_size: 1, caution: 1 }
  expect Model.learn(corpus_of(inflected("a b", "_ _vwxyz")), options).patterns.is_empty()
  expect Model.learn(corpus_of(inflected("garden table", "_ _vwxyz")), options).patterns.size == 1
}

test "a short stem isn't trusted with a pattern that seldom holds" {
  // Of the 150 words that end in d, only 6 are words without it too.
  pairs = inflected("arrange celebrate illustrate negotiate introduce car", "_ _d")
  others = inflected(inflected("b c f g l m n p r s t v", "_a _e _i _o"), "_rand _ceid _toad")
  corpus = corpus_of("{pairs} {others}")
  model = Model.learn(corpus)
  expect relatives(model, "arrange") == "arrange arranged"
  expect relatives(model, "car") == "car"
  expect relatives(Model.learn(corpus, Options { caution: 1 }), "car") == "car card"
}

test "a pattern has to repay its list of stems as many times over as the caution says" {
  corpus = corpus_of(inflected("abc def ghi jkl", "_ _s"))
  expect Model.learn(corpus, Options { caution: 2 }).patterns.size == 1
  expect Model.learn(corpus, Options { caution: 100 }).patterns.is_empty()
}

test "the caution is applied again once a pattern has lost the stems that overlap" {
  // "care" and "cares" both take -s, but only one of them can be listed.
  corpus = corpus_of("garden gardens care cares caress")
  expect Model.learn(corpus, Options { min_stems: 2, caution: 2 }).patterns.size == 1
  expect Model.learn(corpus, Options { min_stems: 2, caution: 10 }).patterns.is_empty()
}

test "affixes that all start alike aren't a pattern, even if the longer stem's doesn't pay" {
  verbs = "{inflected("creat danc smil mov", "_e _ed")} creation dancing smiling movable"
  expect Model.learn(corpus_of(verbs)).patterns.map(pattern => pattern.affixes) == [["", "d"]]

  // These make -d a poor sign of a relative, and leave -ed a good one.
  others = inflected(inflected("b c f g l m n p r s t v", "_a _e _i _o"), "_rand _ceid _toad")
  expect Model.learn(corpus_of("{verbs} {others}")).patterns.is_empty()
}

test "an affix can be as long as was asked for, and no longer" {
  corpus = corpus_of(inflected("garden window table river", "_ _ssímos"))
  expect Model.learn(corpus, Options { max_affix_size: 5 }).patterns.is_empty()

  model = Model.learn(corpus, Options { max_affix_size: each(6, 7, Int.max_value()) })
  expect model.patterns.map(pattern => pattern.affixes) == [["", "ssímos"]]
  expect model.expand("zebrassímos").words == ["zebrassímos", "zebra"]
}

test "an affix is never longer than 64 code points, whatever was asked for" {
  letter = each("x", "ж")
  options = Options { max_affix_size: each(64, 65, Int.max_value()) }
  (longest, too_long) = (letter.repeat(64), letter.repeat(65))

  model = Model.learn(example_with(inflected("meter foot inch mile", "_ _{longest}"), 5), options)
  expect model.expand("meter").words == ["meter", "meter{longest}"]

  corpus = example_with(inflected("meter foot inch mile", "_ _{too_long}"), 5)
  expect Model.learn(corpus, options).expand("meter").words == ["meter"]
}

test "rare words can be left out" {
  model = Model.learn(corpus_of("{english()} {english()} kings"), Options { min_count: 2 })
  expect relatives(model, "king") == "king" and model.family("kings") is none
}

test "prefixes and suffixes combine" {
  corpus = corpus_of(inflected("baca tulis kirim simpan hapus", "_ di_ _kan di_kan"))
  expect relatives(Model.learn(corpus), "baca") == "baca bacakan"
  expect relatives(Model.learn(corpus, Options { sides: :prefixes }), "baca") == "baca dibaca"

  model = Model.learn(corpus, Options { sides: :both })
  expect relatives(model, "baca") == "baca bacakan dibaca dibacakan"
  expect model.pieces("dibacakan") == Pieces { prefix: "di", stem: "baca", suffix: "kan" }
}

test "a prefix and a suffix don't wear a stem down below its shortest size" {
  // Each long word has a relative without its first letter, and one without its last.
  corpus = corpus_of(inflected("бв гд жз кл мн пр ст фх", "а_о а_ _о"))
  loose = Model.learn(corpus, Options { sides: :both, min_stem_size: 2, caution: 1 })
  expect relatives(loose, "абво") == "абв абво бво" and loose.pieces("абво").stem == "бв"

  strict = Model.learn(corpus, Options { sides: :both, min_stem_size: 3, caution: 1 })
  expect strict.family("абво")?.words.size == 2

  // The second pattern mirrors the first, but has only two letters of each stem left to save.
  [first, second] = loose.patterns else panic("there's a pattern for each side")
  expect second.saved_bits < first.saved_bits - 8.0
}

test "other scripts are cut between their letters" {
  russian = Model.learn(corpus_of(inflected("школ комнат машин газет", "_а _ы _е _у")))
  expect russian.pieces("школы") == Pieces { prefix: "", stem: "школ", suffix: "ы" }

  // These endings are vowel signs, which are drawn as part of the stem's last letter.
  hindi = Model.learn(corpus_of(inflected("कमर लड़क कपड़ रास्त", "_\u{93e} _\u{947} _\u{94b}\u{902}")))
  expect hindi.pieces("कमरों") == Pieces { prefix: "", stem: "कमर", suffix: "\u{94b}\u{902}" }
}

test "numbers tell words apart" {
  model = Model.learn(corpus_of(inflected("float signed vector buffer", "_16 _32 _64")))
  expect model.patterns.is_empty()
}

test "raised digits, Roman numerals and fractions tell words apart too" {
  (frames, sides) =
    each(("_² _³", Sides.suffixes), ("_Ⅱ _Ⅲ", Sides.suffixes), ("½_ ¼_", Sides.both))
  corpus = example_with(inflected("meter foot inch mile", frames), 5)
  model = Model.learn(corpus, Options { sides })
  for word in inflected("meter", frames).words() { expect model.expand(word).words == [word] }
}

test "a stem may have a number" {
  expect Model.learn(example_with("meter² meter²s", 5)).expand("meter²").words
    == ["meter²", "meter²s"]
}

test "ordinary letters that spell a number can be an affix" {
  model = Model.learn(example_with(inflected("meter foot inch mile", each("_ _ii", "_ _二")), 5))
  expect model.expand("meter").words.size == 2
}

test "an empty corpus has no families" {
  model = Model.learn(Corpus.new())
  expect model.families.is_empty() and model.patterns.is_empty()
}

test "a stem with more endings than the search tries at once is still one family" {
  pairs = inflected("a b c d e f g h i j k l m n o p q", "_a _b _c _d _e _f _g _h")
  endings = pairs.words().list().flat_map(ending => ["_{ending}", "_{ending}z"]).join(" ")
  model = Model.learn(corpus_of(inflected("genome marker sample plasmid", endings)))
  expect model.families.map(family => family.words.size) == [272, 272, 272, 272]
}
