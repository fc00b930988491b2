// Documents keep apart two forms of a stem, however many affixes lie between them.

import wordfamilies { Corpus, Model, Options }

import ./samples { add_copies, corpus_of, example, inflected, page }

fn organs() -> Corpus {
  corpus_of(inflected("organ modern normal legal local", "_ _ize _ization"), 5)
}

// Adds 300 pages for each text, which have its words.
fn with_pages(take corpus: Corpus, texts: [Str]) -> Corpus {
  for text in texts { add_copies(edit corpus, 300, page(text)) }

  corpus
}

fn expect_split(model: Model, first: Text, second: Text) {
  expect model.lookalikes == [(first, second)]
  expect model.family(first) != model.family(second)
}

fn expect_whole(corpus: Corpus) {
  model = Model.learn(corpus)
  expect model.expand("organ").words == ["organ", "organization", "organize"]
  expect model.lookalikes.is_empty()
}

test "forms that are two suffixes apart are weighed, whatever the longest affix" {
  corpus = with_pages(organs(), ["organ", "organization"])
  model = Model.learn(corpus, Options { max_affix_size: each(5, 6, 7, 64) })
  expect_split(model, "organ", "organization")
  expect model.expand("modern").words == ["modern", "modernization", "modernize"]
}

test "forms that are a prefix and a suffix apart are weighed" {
  corpus = with_pages(corpus_of(inflected("lock load pack cover", "_ _ed un_ un_ed"), 5), [
    "lock", "unlocked",
  ])
  model = Model.learn(corpus, Options { sides: :both, max_affix_size: each(5, 9) })
  expect_split(model, "lock", "unlocked")
}

test "distant forms stay together if they meet, or each goes with a third" {
  expect_whole(with_pages(organs(), ["organ organization", ""]))
  expect_whole(with_pages(organs(), ["organ organize", "organization organize", "", ""]))
}

test "distant forms stay together if they're joined" {
  var corpus = with_pages(organs(), ["organ", "organization"])
  corpus.join("organ", "organization")
  expect_whole(corpus)
}

test "words that are related only through a join aren't weighed" {
  var corpus = with_pages(example(), ["rivers", "gardens"])
  corpus.join("river", "garden")
  model = Model.learn(corpus)
  expect model.lookalikes.is_empty()
  expect model.expand("rivers").words == ["rivers", "garden", "gardens", "river"]
}

test "joining a word to the form between doesn't keep it from being weighed" {
  var corpus = with_pages(organs(), ["organ", "organization"])
  corpus.join(each("organ", "organization"), "organize")
  expect_split(Model.learn(corpus), "organ", "organization")
}

test "a third form counts even if it's distant too, and is linked last" {
  frames = "_ _ize _izes _ized _izing _ization _izations _izationally"
  corpus = corpus_of(inflected("organ modern normal legal local", frames), 5)
  pages: List<Str> = ["organ organizationally", "organization organizationally", "", ""]
  model = Model.learn(with_pages(corpus, pages))
  expect model.lookalikes.is_empty() and model.family("organ")?.words.size == 8
}

test "a word that only starts alike isn't a third form" {
  var corpus = with_pages(organs(), ["organ organza", "organization organza", "", ""])
  corpus.add_word("organza", 5)
  expect_split(Model.learn(corpus), "organ", "organization")
}

test "distant forms in a few documents aren't split" {
  var corpus = organs()
  for word in ["organ", "organization"] { add_copies(edit corpus, 10, page(word)) }
  expect_whole(corpus)
}

test "distant forms are kept apart even if joins bring them together before they're weighed" {
  var corpus = with_pages(organs(), ["organ", "organization"])
  corpus.join("organ", "legal")
  corpus.join("organization", "legalization")
  model = Model.learn(corpus)
  expect_split(model, "organ", "organization")
  expect model.expand("organ").words == ["organ", "legal"]
  expect model.expand("organization").words
    == ["organization", "legalization", "legalize", "organize"]
}

test "separated forms are listed as lookalikes if they're close, and not if they're distant" {
  (other, is_listed) = each(("organize", true), ("organization", false))
  var corpus = with_pages(organs(), ["organ", other])
  corpus.separate("organ", other)
  model = Model.learn(corpus)
  expect model.lookalikes == if is_listed { [("organ", other)] } else { [] }
  expect model.expand("organ").words == ["organ"]
}
