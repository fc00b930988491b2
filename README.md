# wordfamilies

This Stet package finds the forms of a word, so that a search for "walked" can also match "walk" and
"walking". It's meant for a small language or a technical jargon that has no stemmer. You give it a
list of words with their counts, and it learns the stems and affixes from their spelling. It needs no
rules about the language, and uses no files, clock or network.

## Using it

You collect words in a `Corpus`, learn a `Model` from it, and ask the model to expand each query. To
try that, create a project and add this package to it, with the path of this folder as FOLDER:

```sh
stet new search tool empty
cd search
stet add FOLDER local/wordfamilies
```

Put this program in src/main.stet, and `stet run` prints the five lines below it.

```stet
import local/wordfamilies { Corpus, Model }

fn main() {
  var corpus = Corpus.new()
  for stem in ["walk", "jump", "climb", "paint"] {
    for ending in ["", "s", "ed", "ing"] { corpus.add_word(stem + ending, 10) }
  }

  for stem in ["explain", "garden", "river", "table", "new"] {
    for ending in ["", "s"] { corpus.add_word(stem + ending, 3) }
  }

  corpus.separate("new", "news")
  corpus.join("river", "stream")

  model = Model.learn(corpus)
  for query in ["walked", "explaining", "zooming", "news", "stream"] {
    expansion = model.expand(query)
    Console.print("{expansion.basis.name}: {expansion.words.join(" ")}")
  }
}
```
```text
learned: walked walk walking walks
inferred: explaining explain explains
guessed: zooming zoom zoomed zooms
learned: news
learned: stream river rivers
```

A *pattern* is a set of affixes that several stems take, such as -s, -ed and -ing. A *family* is the
words that patterns and your joins put together, and an *expansion* is the words to search for. A *new
word* is one that the model didn't learn from. Where this page says "the example", it means the 26
counted words above, without the separation and the join.

Words are compared exactly, so fold the case and accents of your words and your queries in the same
way. demo/main.stet does that. Build it in this folder with `stet build demo/main.stet -o tmp/demo`.
Then run `tmp/demo` for a sample, or `tmp/demo FILE WORD…` to learn from a text that has a document on
each line.

| Call | What it does |
|-|-|
| `corpus.add_word(word, count)` | Adds to a word's count. |
| `corpus.add_document(words)` | Counts each word, and records that they occur together. |
| `corpus.add_occurrences(words)` | Only records that they occur together, if you have counted them already. |
| `corpus.separate(a, b)` | Keeps two words out of each other's family and expansions. |
| `corpus.join(a, b)` | Puts two words in one family, whatever their spelling. |
| `Model.learn(corpus, options)` | Learns a model. The options can be left out. |
| `model.expand(word)` | Returns the word, then its relatives with the commonest first, their basis, and how many words a limit left out. |
| `model.pieces(word)` | Returns a prefix, a stem and a suffix. |
| `model.family(word)` | Returns a learned word's family: its stem, its words and the patterns behind it. |
| `model.families`, `model.patterns` | List all that was learned. A pattern has its affixes, its stems and the bits that it saved. |
| `model.lookalikes` | Lists the pairs of words that the documents kept apart. |
| `model.joins`, `model.separations` | List the pairs that you joined or separated, in the order that you gave them, with any repeats. |

A corpus refuses an empty word, a negative count, counts whose total overflows, and a word that's
joined to itself or separated from itself. It also refuses a join or a separation that would leave two
words both separated and joined, directly or through other joins, and names those two. A refused call
fails with a `Problem`, and changes nothing.

An expansion's basis says how far to trust it, so a search can weigh or drop the weaker ones:

| Basis | Meaning |
|-|-|
| `learned` | The word was learned from, and these are from its family. |
| `inferred` | The word is new, and a pattern links it to this family. |
| `guessed` | The word is new, and so are these forms. At least half of the words with its affix have each. |
| `unknown` | Nothing is known about the word, so it stands alone. |

Patterns can link a new word to several learned words. The one with the highest count decides its
family and its pieces, and in a tie the link that's likeliest to hold does.

You can pass `Options` to `Model.learn`, with any of these fields:

| Option | Default | Meaning |
|-|-|-|
| `sides` | `:suffixes` | Choose `:prefixes` or `:both` for a language such as Swahili or Indonesian. In most others a prefix changes the meaning. |
| `min_stems` | 4 | This many different stems have to share a pattern. It has to be at least 2. |
| `min_stem_size` | 3 | A stem has at least this many code points. |
| `max_affix_size` | 5 | One affix has at most this many code points, though a word can have several. A value over 64 counts as 64. |
| `min_count` | 1 | A rarer word is treated as a new one, unless you joined it. That keeps typos out of families. |
| `caution` | 2 | A higher number gives smaller and surer families, and 1 gives larger ones. |
| `max_expansion_size` | `none` | An expansion has at most this many words, counting the one that you asked about. It has to be at least 1, and only your joins can exceed it. |

## Separating new words

A separated word that wasn't learned from is expanded and cut as any new word is. It stands alone only
if that expansion has a word that it's separated from, or if such a word is new too and would be linked
to the same family. Two guesses for one word that are separated from each other are both left out, and
a word with no guess left stands alone.

## Limiting an expansion

With `max_expansion_size`, a longer expansion keeps the word that you asked about, and then its
commonest relatives, or the first of its guessed forms. `left_out` says how many more there are, so
that a search can offer "more forms". To try it, add `Options` to the import of the program above, and
put these lines in place of those from `model =` to the end of the loop:

```stet
model = Model.learn(corpus, Options { max_expansion_size: 2 })
expansion = model.expand("walked")
Console.print("{expansion.words.join(" ")}, and {expansion.left_out} more")
```
```text
walked walk, and 2 more
```

The limit changes no basis and nothing that's learned, so `model.family("walked")` still has all four.

It never leaves out a word that you joined to the one that you ask about, directly or through other
joins. Those get their places before commoner relatives, and all stay even if they alone are over the
limit. So with a limit of 1, "stream" still expands to stream and river, and only rivers is left out.

## Joining words

Use `join` for a relative that was missed, such as "wrote" for "write". Joins carry on, so joining
"wrote" to "written" too puts all three in one family. A joined word that's rarer than `min_count`, or
was never counted, is learned from as if it had that count. Beyond that, a join is no evidence for or
against a pattern. Each word keeps the stem that patterns give it, and the family's stem is that of
its first word.

Each joined word brings along the relatives that patterns give it. To shed one that you don't want,
separate it from one of the joined words. Suppose that find, finds, found and founds are all counted:

```stet
corpus.join("find", "found")       // "find" expands to find, found, finds and founds.
corpus.separate("find", "founds")  // Now it expands to find, found and finds.
```

Joins and separations outrank patterns, so the pattern gives way for the stem "found". If that stem
has other forms, they can be lost too, and you can join back those that you want. Separating "finds"
from "founds" would also keep those two apart, but would leave it to the learner which one to shed.
Joins outrank documents as well: two words that count as joined are never lookalikes.

## How it learns

The vocabulary starts as a list in which every word is spelled out. A pattern such as
`~ ~ed ~ing ~s` costs bits to write down, and more to say which stems take it, but each of those
stems is then spelled once and not four times. The learner accepts the most useful pattern, and
repeats until it finds none that saves anything. A later pattern can unite whole families, if they
still have a stem in common. A short stem saves little, so only a pattern that usually holds can
claim it, and that's what keeps "car" from "card".

No affix has a character that Unicode classes as a number, such as 7, Ⅱ, ² or ½, though a stem may.
So sha256 and sha512 aren't relatives, and nor are meter² and meter³.

## Adding documents

Documents are optional. They keep apart *lookalikes*, which are two common words that look related but
meet no more often than chance would have it, such as "port" and "portion". Two words aren't lookalikes
if a third form of their stem goes with both. That holds however many affixes lie between them, on
either side, as with "organ" and "organization". Words that are related only through your joins aren't
weighed.

A document with fewer than 32 different words, such as a title, is no evidence for or against any
two words, and has no effect on how longer ones are weighed. `add_document` still counts its words.
Its size includes words that aren't learned from, and repeats add nothing. From 32 words on, a
document counts in proportion to its size, and in full once a word has 128 others beside it. So pass
whole pages if you have them, with all of their words.

## Limits

### What it gets wrong

- The package only sees spelling. So it misses "went" for "go", and can put "university" with
  "universe". Use `join` and `separate` for the mistakes that matter to you.
- In a large vocabulary, a three-letter word such as "set" often misses even its plural, and a short
  word can still get compounds as its relatives.
- Counting a word can take away the relatives that it had as a new word. In the example, "explaining"
  expands to explaining, explain and explains. With a count of 1, it expands to itself alone.
- A new word can get the wrong family, since a common word that only looks related wins over a rarer
  true relative.
- Keeping two words apart, by a separation or by documents, changes which patterns pay, so other words
  can lose or gain relatives. A join of two lookalikes can cost other relatives too. You can join back
  those that you want. For instance, add print, prints, printed and printing to the example, with 10
  uses each, and separate "walk" from "walks". Then walk, walks, walked and walking each stand alone,
  until you join "walk" to "walked" and to "walking".
- Documents can split true relatives that seldom meet. If `model.lookalikes` shows that they do, give
  the counts with `add_word`, and leave out the documents.
- Every copy of a document counts. In the example, one long page with "walk" and one with "walked"
  change nothing, but 50 copies of each make those two words lookalikes.
- Most of `model.lookalikes` would have been apart anyway. In one set of manual pages, that was true of
  all but 128 of the 4,117 pairs.
- The search tries an affix with only the 256 commonest affixes of each stem, so a stem that has
  thousands of endings may be left as several families.

### How it compares

Here is how its families compared with Snowball's hand-written stemmers, on 8,000 to 20,000 words of
software manuals and messages, with no documents. Snowball makes mistakes too, and leaves many
derived words apart, which counts against the first row.

| | English | Spanish | Russian | German | Finnish | Turkish | Indonesian (`:both`) |
|-|-|-|-|-|-|-|-|
| Our relatives that Snowball agrees with | 80% | 82% | 67% | 64% | 49% | 34% | 59% |
| Snowball's relatives that we find | 90% | 79% | 88% | 92% | 75% | 76% | 69% |

### Time and memory

A model can't be saved, so a program learns again each time that it starts. These times are rough, and
weren't all taken on one machine.

| Input | Time to learn |
|-|-|
| Any one of the languages above | 0.1 seconds or less |
| All of their 88,000 words together | 0.5 seconds |
| A million made-up words | 20 seconds, and 650 MB |
| 1,000 stems, each with about 180 of 200 endings, and no documents | 42 seconds |
| 4 stems with 196 endings each, in 4,000 documents | 0.3 seconds |
| 4 stems with 2,000 endings each, in 8,000 documents | 20 seconds, and 1 GB |
| 32,000 words with up to three endings each, in documents that give 31,000 lookalikes | 0.6 seconds |
| 100,000 joins and 10,000 separations, added to 130,000 words | less than 0.5 seconds more |

- Stems with many endings are slow even with no documents. With documents, every two common forms of a
  stem are weighed against each other, and nothing limits that work. So time and memory grow at least
  with the square of a stem's endings.
- Weighing the forms that are several affixes apart adds about a tenth to the time for real text, and
  more if most of a stem's forms are that far apart.
- If your joins put two such lookalikes in one family before they're weighed, the search starts again.
  With five joins among the forms of every stem, a made-up language needed ten searches.
- Asking about a new word looks up each new word that it's separated from. With 10,000 of those, it
  takes about a tenth of a second.
- A program's first `stet prove` also checks the package's claims that rule out panics, which takes
  from one to three minutes.

## What's proved

The compiler proves these rules for every corpus, every option and every word that's asked about:
- A word's pieces join back into exactly that word, whether or not it was learned from. A family's
  stem is that of its first word. If none of its words was joined, they all have that stem.
- Every pattern has two or more different affixes, and at least `min_stems` different stems. Each
  stem makes a learned word with each of the affixes, and those words are all in one family.
- A word is cut in at most 65 ways on a side, and no cut's affix is over 64 code points. That patterns
  get their affixes only from those cuts is only tested.
- The learner's own figure for what a pattern saves is above zero. Whether that figure is right is
  only tested.
- Separated words never share an expansion or get the same family, whatever was joined, and whether or
  not they were learned from. The pairs in `model.lookalikes` never share a family.
- Words that you joined, directly or through other joins, are in one family, and in each other's
  expansions, whatever the limit.
- Two words share a family only if a chain of your joins and accepted patterns leads from one to the
  other.
- Every expansion starts with the word that was asked about, and repeats no word. Its basis is
  `learned` exactly when that word was learned from.
- With no limit, a `learned` expansion is exactly the word's family, and an `inferred` one is the word
  and one whole family. A `guessed` one has no learned word, and an `unknown` one has only the word.
- An `inferred` word has the family of the commonest learned word that a pattern links it to, and is
  cut as that link has it. Finding the links, breaking a tie and making guesses are only tested.
- An expansion that's within the limit is unchanged. A shortened one has only words that the full one
  has, in the same order, and its size plus `left_out` is the size of the full one.
- A shortened expansion keeps the word and those joined to it, even past the limit. Any places that
  remain go to the earliest of the others. That the earliest are the commonest is only tested.
- The limit changes no family, pattern, lookalike, pieces or basis.
- A word is in a family exactly when its count reaches `min_count` or it was joined. It's in only
  one, and only once.
- A corpus refuses a call exactly for the reasons listed under "Using it", and a refused call changes
  nothing.
- `add_word` and `add_document` add just the uses that they're given, and no other call changes a
  count. No call loses a join or a separation, and only `join` and `separate` add them.
- A document with fewer than 32 different words changes nothing in a corpus but the counts of its
  words. Every longer one that's accepted is counted as a document. That its words are recorded and
  weighed correctly is only tested.
- Every call ends, and no index, cut or sum in the package's own code can panic, apart from three
  counters that would have to pass 2^56.

The last proof doesn't cover running out of memory, or a panic inside the standard library, such as
a map that's given 2^32 entries. Nor does it say how long a call takes. `stet add` lists the three
counters as guards.

A learner that found no patterns would keep all of these rules, so the rest is left to tests.

## What's only tested

- Each pattern shortens the description. tests/description.tests measures the description with and
  without each pattern, using none of the learner's code. On made-up languages each pattern saves at
  least the learner's figure, and still saves something once all the others are accepted. The measure
  counts ideal bits for spelled words and for patterns, and isn't the size of an encoded file.
- Good families are found, on examples and on a made-up language of 100,000 words. The order in which
  patterns are accepted is compared with a plain version of the search.
- A family lists just the patterns behind its words, and has its commonest word first. Stems and
  affixes keep to `sides`, `min_stem_size` and `max_affix_size`. No affix has a number, which is tried
  for every one.
- A join is no evidence. With nothing to keep apart, the patterns and pieces are compared with those of
  a corpus that had only the counts. Tests also check which stem gives way to a separation, that the
  other lookalikes that are one affix from a stem are still found, and which words a refusal names.
- Documents keep the right words apart, on examples and against a plain version. Forms that meet as
  often as real ones do stay together, in documents of 1 to 200 words among many about other things.
  A model that's learned with short documents is compared with one that had only their counts.
- No lookalikes are missed, however many affixes lie between them. On made-up languages, every two
  common words that patterns put in a family have to meet, or each meet a third with their stem.
- A new word is linked to the right words, and at least half of the words with its affix have each form
  that's guessed for it.
- A separated new word loses no more than it has to. That's compared with a plain version of the rules.
- The order of the input doesn't matter.
- A word of 40,000 letters takes less than 100 MB to ask about or to learn from, with the largest
  `max_affix_size` (test/long_word.stet).
- Learning takes less than 5 seconds for the 4,000 documents of test/crowded.stet, and less than 10 for
  the words with several endings of test/stacked.stet. Adding 100,000 joins and 10,000 separations, and
  learning from them, also takes less than 10 (test/dictionary.stet).

To check all of this, run `stet prove --thorough` and then `stet test --thorough --scripts` in this
folder. AGENTS.md shows a programmer around the code.
