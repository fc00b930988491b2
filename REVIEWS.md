# Reviews

## 2027-01-09, at 240dc3c

**I found no bug.** The gaps below are for the owner to decide.

### What I tried
- 2,000 random corpora with random options, joins, separations and documents, in Latin, Cyrillic,
  emoji and combining marks. A separate checker compared the refusals, the order of a family and of an
  expansion, a family's patterns, the sizes and sides of affixes, digits, the rule of half for guesses,
  and the words that a limit keeps. Each corpus was also given in a shuffled order. Nothing differed.
- 18,000 English manual pages, and Turkish, Russian, Finnish, Spanish and Korean software messages,
  with and without documents. Some also had thousands of joins, or the loosest options. Each was
  learned in under 2 seconds.
- Languages built from a known answer, with up to 500 endings a stem and a million words, changing one
  option at a time. Also every four-letter code, DNA strings, and joins that clash with separations.
- An empty corpus, the largest count, the largest value of each option, and words of a million letters.
- README.md's examples. The first one ran and proved in a new project that added the package. The demo
  on a file that's empty, missing or not UTF-8.

### For the owner to decide
Most of these are named in README.md or NOTES.md, and each could hurt a search. "The example" is the 26
counted words of README.md, without its join and its separation.

1. **Counting a word can take its relatives away.** In the example, "explaining" expands to
   explaining, explain, explains. After `add_word("explaining", 1)` it expands to itself alone, with
   the basis `learned`. Five stems now take ~ and ~ing, but the four under a larger pattern don't count
   toward a smaller one. Should a learned word with no relatives get those that a new word would?
2. **One separation can break up a whole family.** Add print, prints, printed and printing to the
   example, and separate "walk" from "walks". Then walk, walks, walked and walking each expand to
   themselves alone. Without the forms of "print", walk, walked and walking stay together. README.md
   warns of such a loss only under joins. Should a separation shed only what it has to?
3. **In a large vocabulary, a short word misses its plainest forms, and still gets compounds.** From
   the manual pages' counts (about 54,000 families), "test" expands to test, testdb, testfile, testcase,
   without tests, tested or testing. "use", "uses", "used" and "set" each stand alone. Short stems are
   meant to be distrusted, but should a rare ending be trusted where -s isn't?
4. **Many endings are slow even with no documents.** Take 5,000 made-up stems of nine letters, each with
   the same 200 endings, and drop a tenth of the words at random. Those 900,000 words took 110 seconds.
   With 20,000 stems and 50 endings they took 62, and 510,000 words of a made-up Turkish-like language
   took 63, both beside other runs. README.md gives 20 seconds for a million words, and warns of many
   endings only with documents. A model can't be saved, so a program pays this at every start. Is that
   acceptable?
5. **Documents split some true relatives, and every copy of a document counts.** The manual pages gave
   variant/variants, way/ways and try/trying as lookalikes. In the example, add 50 copies of one long
   document with "walk", and 50 of one with "walked". Those two are split, and that costs jump, climb
   and paint a form each too. One copy of each changes nothing. Should repeats count once?
6. **Joins outrank the limit,** which is the open question in NOTES.md. With "go" joined to "went" and
   "gone", a limit of 1 gives three words. They also displace commoner forms: with "walk" joined to an
   uncounted "amble", and 500 more uses of "walking", a limit of 2 gives walk, amble.
7. **A separated word that wasn't learned from loses all of its relatives.** In the example, separate
   "explaining" from "banana", and it no longer finds explain or explains. Separate "zoom" from
   "banana", and "zooming" no longer guesses zoom. Should it lose only the word that it was separated
   from?
