// Checks which words documents keep apart, on examples.

import wordfamilies { Corpus, Model, Options }

import ./samples {
  add_copies, borrowed, corpus_of, english, example, inflected, padded, page, relatives,
}

// Forms that are one affix from a stem.

// "new" and "news" never meet, while "river" and "rivers" often do.
fn with_documents(rounds: Int) -> Corpus {
  var corpus = corpus_of(english())
  add_copies(edit corpus, rounds, page("new garden table"))
  add_copies(edit corpus, rounds, page("news king"))
  add_copies(edit corpus, rounds, page("river rivers"))
  add_copies(edit corpus, rounds, page("river not_a_word_of_the_corpus"))
  corpus
}

test "documents separate lookalikes, and leave true relatives together" {
  model = Model.learn(with_documents(100))
  expect model.lookalikes == [("new", "news")]
  expect relatives(model, "news") == "news" and relatives(model, "river") == "river rivers"

  // No document has "gardens", which is no evidence either way.
  expect relatives(model, "garden") == "garden gardens"
  expect model.family("not_a_word_of_the_corpus") is none
}

test "a few documents aren't enough to separate words" {
  model = Model.learn(with_documents(5))
  expect model.lookalikes.is_empty() and relatives(model, "news") == "new news"
}

test "every copy of a document counts" {
  var once = example(), repeated = example()
  for word in ["walk", "walked"] {
    add_copies(edit once, 1, page(word))
    add_copies(edit repeated, 50, page(word))
  }

  whole = Model.learn(once)
  expect whole.lookalikes.is_empty()
  expect whole.expand("walk").words == ["walk", "walked", "walking", "walks"]

  split = Model.learn(repeated)
  expect split.lookalikes == [("walk", "walked")]
  expect split.expand("walk").words == ["walk", "walking", "walks"]
}

test "a document's words can be counted as it's added" {
  var corpus = Corpus.new()
  corpus.add_document("{english()} walked".words().list())
  expect Model.learn(corpus).family("walk")?.words == ["walked", "walk", "walking", "walks"]
}

test "documents that are counted separate lookalikes too" {
  var corpus = corpus_of(english())
  for document in [page("new garden"), page("news king")] {
    for _ in 0..100 { corpus.add_document(borrowed(document)) }
  }

  expect Model.learn(corpus).lookalikes == [("new", "news")]
}

test "lookalikes are listed in order" {
  var corpus = corpus_of(english())
  for word in ["walks", "walked", "walk", "new", "news"] {
    add_copies(edit corpus, 100, page(word))
  }

  expect Model.learn(corpus).lookalikes
    == [("new", "news"), ("walk", "walked"), ("walk", "walks"), ("walked", "walks")]
}

test "two forms that never meet stay together if each goes with a third" {
  var corpus = with_documents(100)
  add_copies(edit corpus, 100, page("walk walked"))
  add_copies(edit corpus, 100, page("walk walking"))
  expect Model.learn(corpus).lookalikes == [("new", "news")]
}

// Forms that are several affixes apart.

fn organs() -> Corpus {
  corpus_of(inflected("organ modern normal legal local", "_ _ize _ization"), 5)
}

// Adds 300 pages for each text, which have its words.
fn with_pages(take corpus: Corpus, texts: [Str]) -> Corpus {
  for text in texts { add_copies(edit corpus, 300, page(text)) }

  corpus
}

fn expect_split(model: Model, first: Text, second: Text) {
  expect model.lookalikes == [(first, second)]
  expect model.family(first) != model.family(second)
}

fn expect_whole(corpus: Corpus) {
  model = Model.learn(corpus)
  expect model.expand("organ").words == ["organ", "organization", "organize"]
  expect model.lookalikes.is_empty()
}

test "forms that are two suffixes apart are weighed, whatever the longest affix" {
  corpus = with_pages(organs(), ["organ", "organization"])
  model = Model.learn(corpus, Options { max_affix_size: each(5, 6, 7, 64) })
  expect_split(model, "organ", "organization")
  expect model.expand("modern").words == ["modern", "modernization", "modernize"]
}

test "forms that are a prefix and a suffix apart are weighed" {
  corpus = with_pages(corpus_of(inflected("lock load pack cover", "_ _ed un_ un_ed"), 5), [
    "lock", "unlocked",
  ])
  model = Model.learn(corpus, Options { sides: :both, max_affix_size: each(5, 9) })
  expect_split(model, "lock", "unlocked")
}

test "distant forms stay together if they meet, or each goes with a third" {
  expect_whole(with_pages(organs(), ["organ organization", ""]))
  expect_whole(with_pages(organs(), ["organ organize", "organization organize", "", ""]))
}

test "distant forms stay together if they're joined" {
  var corpus = with_pages(organs(), ["organ", "organization"])
  corpus.join("organ", "organization")
  expect_whole(corpus)
}

test "words that are related only through a join aren't weighed" {
  var corpus = with_pages(example(), ["rivers", "gardens"])
  corpus.join("river", "garden")
  model = Model.learn(corpus)
  expect model.lookalikes.is_empty()
  expect model.expand("rivers").words == ["rivers", "garden", "gardens", "river"]
}

test "joining a word to the form between doesn't keep it from being weighed" {
  var corpus = with_pages(organs(), ["organ", "organization"])
  corpus.join(each("organ", "organization"), "organize")
  expect_split(Model.learn(corpus), "organ", "organization")
}

test "a third form counts even if it's distant too, and is linked last" {
  frames = "_ _ize _izes _ized _izing _ization _izations _izationally"
  corpus = corpus_of(inflected("organ modern normal legal local", frames), 5)
  pages: List<Str> = ["organ organizationally", "organization organizationally", "", ""]
  model = Model.learn(with_pages(corpus, pages))
  expect model.lookalikes.is_empty() and model.family("organ")?.words.size == 8
}

test "a word that only starts alike isn't a third form" {
  var corpus = with_pages(organs(), ["organ organza", "organization organza", "", ""])
  corpus.add_word("organza", 5)
  expect_split(Model.learn(corpus), "organ", "organization")
}

test "distant forms in a few documents aren't split" {
  var corpus = organs()
  for word in ["organ", "organization"] { add_copies(edit corpus, 10, page(word)) }
  expect_whole(corpus)
}

test "distant forms are kept apart even if joins bring them together before they're weighed" {
  var corpus = with_pages(organs(), ["organ", "organization"])
  corpus.join("organ", "legal")
  corpus.join("organization", "legalization")
  model = Model.learn(corpus)
  expect_split(model, "organ", "organization")
  expect model.expand("organ").words == ["organ", "legal"]
  expect model.expand("organization").words
    == ["organization", "legalization", "legalize", "organize"]
}

test "separated forms are listed as lookalikes if they're close, and not if they're distant" {
  (other, is_listed) = each(("organize", true), ("organization", false))
  var corpus = with_pages(organs(), ["organ", other])
  corpus.separate("organ", other)
  model = Model.learn(corpus)
  expect model.lookalikes == if is_listed { [("organ", other)] } else { [] }
  expect model.expand("organ").words == ["organ"]
}

// Documents with fewer than 32 different words, which are no evidence.

fn shop() -> Corpus {
  corpus_of(inflected("shirt table garden river window basket", "_ _s"), 10)
}

fn expect_together(corpus: Corpus) {
  model = Model.learn(corpus)
  expect model.expand("shirt").words == ["shirt", "shirts"]
  expect model.lookalikes.is_empty()
}

fn expect_apart(corpus: Corpus) {
  model = Model.learn(corpus)
  expect model.expand("shirt").words == ["shirt"]
  expect model.lookalikes == [("shirt", "shirts")]
}

// "shirt" and "shirts" each have their own documents, which use every word `repeats` times.
fn never_meeting(copies: Int, size: Size, repeats: Size = 1) -> Corpus {
  var corpus = shop()
  for form in ["shirt", "shirts"] {
    document = padded([form], size).flat_map(word => List.filled(repeats, word))
    add_copies(edit corpus, copies, document)
  }

  corpus
}

test "titles don't split a singular from its plural, however many there are" {
  var corpus = shop()
  for _ in 0..each(0, 1_000, 2_000, 100_000) {
    corpus.add_document(["blue", "cotton", "shirt", "with", "long", "sleeves"])
    corpus.add_document(["three", "white", "shirts", "for", "the", "office"])
  }

  expect_together(corpus)
}

test "documents of 31 different words are no evidence, however often they repeat them" {
  expect_together(never_meeting(1_000, size: 31, repeats: each(1, 10)))
}

test "documents of 32 different words are evidence, even if most aren't learned from" {
  expect_apart(never_meeting(1_000, size: 32))
}

test "meeting in short documents doesn't clear two words" {
  var corpus = never_meeting(200, size: 129)
  add_copies(edit corpus, 5_000, ["shirt", "shirts"])
  expect_apart(corpus)
}

test "short documents about other things don't make a meeting count for more" {
  var corpus = shop()
  add_copies(edit corpus, 17, padded(["shirt", "shirts"], 44))
  for form in ["shirt", "shirts"] { add_copies(edit corpus, 182, padded([form], 44)) }

  add_copies(edit corpus, 4_000, padded(["about", "others"], each(2, 31)))
  expect_apart(corpus)

  // Among this many longer documents, 17 meetings are more than chance would give.
  add_copies(edit corpus, 4_000, padded(["about", "others"], 32))
  expect_together(corpus)
}

test "every use of a word in a short document is counted" {
  var corpus = shop()
  corpus.add_document(["shirts", "linen", "shirts"])
  model = Model.learn(corpus)
  expect model.family("shirt")?.words == ["shirts", "shirt"]
  expect model.expand("linen").words == ["linen"] and model.expand("linen").basis is :learned
}

test "a short document with an empty word is refused" {
  var corpus = shop()
  expect corpus.add_document(["linen", ""]) fails :empty_word
  expect corpus.add_occurrences(["linen", ""]) fails :empty_word
  expect Model.learn(corpus).family("linen") is none
}

test "short messages don't split forms that they have no room to bring together" {
  var corpus = corpus_of(english())
  for _ in 0..100 {
    corpus.add_occurrences(["cannot", "print", "file"])
    corpus.add_occurrences(["nothing", "was", "printed"])
    corpus.add_occurrences(["prints", "the", "version"])
  }

  expect relatives(Model.learn(corpus), "print") == "print printed printing prints"
}
