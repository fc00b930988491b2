// Learns word families from a text that has one document on each line, and expands some queries.
//
// Its arguments are a file and the words to look up. With none, it uses a small sample.

import io
import unicode
import wordfamilies { Corpus, Model, Pattern }

const sample: Str = embed "sample.txt"

// The package compares words exactly, so the text and the queries have to be folded alike.
fn fold(text: Str) -> Text { unicode.nfc(unicode.lower(text)) }

// Many scripts write vowels as marks, which aren't letters.
fn is_in_word(c: Char) -> Bool {
  unicode.is_letter(c) or unicode.is_digit(c) or unicode.category(c).label.starts_with("M")
}

fn corpus_of(text: Str) -> Corpus {
  var corpus = Corpus.new()
  for line in fold(text).lines() {
    words = unicode.split_where(line, c => not is_in_word(c))
    corpus.add_document(words.filter(word => not word.is_empty()))
  }

  corpus
}

fn describe(pattern: Pattern) -> Text {
  forms =
    pattern.affixes.map(affix => if pattern.side is :suffix { "~{affix}" } else { "{affix}~" })
  examples = pattern.stems.keys().first_items(3).join(", ")
  "{forms.join(" ")}: {pattern.stems.size} stems, such as {examples}"
}

fn report(model: Model, queries: [Text]) {
  Console.print("{model.families.size} families, {model.patterns.size} patterns")
  for pattern in model.patterns.first_items(10) { Console.print("  {describe(pattern)}") }

  for query in queries {
    word = fold(query)
    pieces = model.pieces(word)
    expansion = model.expand(word)
    cut = "{pieces.prefix}[{pieces.stem}]{pieces.suffix}"
    Console.print("{cut} ({expansion.basis.name}): {expansion.words.join(" ")}")
  }
}

fn main() {
  args = Env.args()
  if args.first() is some(file) {
    report(Model.learn(corpus_of(io.read_text("{file}"))), args[1..].map(arg => "{arg}"))
  } else {
    var corpus = corpus_of(sample)
    corpus.separate("new", "news")
    report(Model.learn(corpus), ["painted", "ships", "news", "explaining", "anchoring", "fog"])
  }
}
