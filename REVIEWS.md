# Reviews

## 2027-01-09, at 240dc3c

**I found no bug.** The gaps below are for the owner to decide.

### What I tried
- 2,000 random corpora with random options, joins, separations and documents, in Latin, Cyrillic,
  emoji and combining marks. A separate checker compared the refusals, the order of a family and of an
  expansion, a family's patterns, the sizes and sides of affixes, digits, the rule of half for guesses,
  and the words that a limit keeps. Each corpus was also given in a shuffled order. Nothing differed.
- 18,000 English manual pages, and Turkish, Russian, Finnish, Spanish and Korean software messages,
  with and without documents. Some also had thousands of joins, or the loosest options. Each was
  learned in under 2 seconds.
- Languages built from a known answer, with up to 500 endings a stem and a million words, changing one
  option at a time. Also every four-letter code, DNA strings, and joins that clash with separations.
- An empty corpus, the largest count, the largest value of each option, and words of a million letters.
- README.md's examples. The first one ran and proved in a new project that added the package. The demo
  on a file that's empty, missing or not UTF-8.

### For the owner to decide
Most of these are named in README.md or NOTES.md, and each could hurt a search. "The example" is the 26
counted words of README.md, without its join and its separation.

1. **Counting a word can take its relatives away.** In the example, "explaining" expands to
   explaining, explain, explains. After `add_word("explaining", 1)` it expands to itself alone, with
   the basis `learned`. Five stems now take ~ and ~ing, but the four under a larger pattern don't count
   toward a smaller one. Should a learned word with no relatives get those that a new word would?
2. **One separation can break up a whole family.** Add print, prints, printed and printing to the
   example, and separate "walk" from "walks". Then walk, walks, walked and walking each expand to
   themselves alone. Without the forms of "print", walk, walked and walking stay together. README.md
   warns of such a loss only under joins. Should a separation shed only what it has to?
3. **In a large vocabulary, a short word misses its plainest forms, and still gets compounds.** From
   the manual pages' counts (about 54,000 families), "test" expands to test, testdb, testfile, testcase,
   without tests, tested or testing. "use", "uses", "used" and "set" each stand alone. Short stems are
   meant to be distrusted, but should a rare ending be trusted where -s isn't?
4. **Many endings are slow even with no documents.** Take 5,000 made-up stems of nine letters, each with
   the same 200 endings, and drop a tenth of the words at random. Those 900,000 words took 110 seconds.
   With 20,000 stems and 50 endings they took 62, and 510,000 words of a made-up Turkish-like language
   took 63, both beside other runs. README.md gives 20 seconds for a million words, and warns of many
   endings only with documents. A model can't be saved, so a program pays this at every start. Is that
   acceptable?
5. **Documents split some true relatives, and every copy of a document counts.** The manual pages gave
   variant/variants, way/ways and try/trying as lookalikes. In the example, add 50 copies of one long
   document with "walk", and 50 of one with "walked". Those two are split, and that costs jump, climb
   and paint a form each too. One copy of each changes nothing. Should repeats count once?
6. **Joins outrank the limit,** which is the open question in NOTES.md. With "go" joined to "went" and
   "gone", a limit of 1 gives three words. They also displace commoner forms: with "walk" joined to an
   uncounted "amble", and 500 more uses of "walking", a limit of 2 gives walk, amble.
7. **A separated word that wasn't learned from loses all of its relatives.** In the example, separate
   "explaining" from "banana", and it no longer finds explain or explains. Separate "zoom" from
   "banana", and "zooming" no longer guesses zoom. Should it lose only the word that it was separated
   from?

## 2027-01-09, a second review, at 75d6549

**I found one bug.** "A page with X" below is a call of `add_occurrences` with X and the 150 words
pad0 to pad149. Options are the defaults unless they're named.

### Bug: documents don't keep apart two forms that are more than one affix from each other
**Input.** Count organ, modern, normal, legal and local, each bare and with -ize and -ization, 5 uses
each. Add 300 pages with "organ", and 300 with "organization". The two never meet, and no other form
is in any document.

**The right answer.** They're lookalikes, and in different families. README.md says that documents
"keep apart two common words that meet no more often than chance would have it". It and NOTES.md both
say that every two common forms of a stem are weighed against each other, and `pieces` gives both of
these words the stem "organ".

**What it did.** `lookalikes` is empty, and "organ" expands to organ, organization, organize, as
`learned`. It's the same with 10,000 pages of each. With "organize" in place of "organization" in the
pages, or with a `max_affix_size` of 7, the pair is split.

- A prefix with a suffix does it too. With `sides: :both`, count lock, load, pack and cover, bare and
  with -ed, and all eight with un-, 5 uses each. Add 300 pages with "lock" and 300 with "unlocked".
  They stay in one family, even with a `max_affix_size` of 9. Pages with "unlock" instead do split
  that word from "lock".
- It happens in real text. In software messages, 40 to a document, German date and datenstrom (in 24
  and 20 documents) and French man and manuellement (17 and 24) never meet, and each pair shares a
  family. With a `max_affix_size` of 9, both are lookalikes.

### What I tried
- Messages in 22 languages and 19,755 English manual pages, with documents, and 371,000 C identifiers,
  also with both sides, long affixes and the loosest options. The slowest took 9 seconds.
- Whether each pattern shortens the description of real text, by a separate measure, in ten languages
  with the default and the loosest options. Every one saved at least the learner's figure.
- Leaving real words out and then asking for them, in five languages. In five, weighing every two words
  of each family against the documents, which found the bug.
- Known answers: prefixes with suffixes, stacked endings, stretched words such as "nooooo", and 2 to
  600 endings on 3 to 20 stems. Joins that clash with separations, on up to 1,000 stems, for time.
- A program that adds the package, under `stet run`, `stet test` and `stet release`. It asked one model
  from several tasks, and changed a corpus and a copy of it after learning.

### For the owner to decide
These go on from the seven above, and use the same example.

8. **One typo can take a new word away from its real family.** In the example, add 500 uses of
   "explain" and one of "explainings". Now "explaining" expands to explaining, explainings, as
   `inferred`, without explain or explains. I left 503 common words out of the manual pages' counts.
   158 were then linked to a family without their commonest form, and 88 of those to words of 10 uses
   or fewer, as "blocks" was to blocksignal. A `min_count` of 2 mends the example. Should counts help
   to choose the family?
9. **Joining a pair of lookalikes can lose relatives that they had.** It's the natural way to mend a
   wrong split. From the manual pages, "provided" has provides, provider and providers, but not
   provide. Join it to "provide", and it loses those three. Of 53 such joins, made together, 24 lost a
   relative. NOTES.md allows this, since the other lookalikes still hold. Should a join also clear
   those between the two words' relatives?
10. **Most of `model.lookalikes` wouldn't have been relatives anyway.** The manual pages give 2,706
    pairs, and only 115 of them share a family when the documents are left out. "try" and "trying" are
    listed, and are apart either way. README.md has a user judge by this list whether to drop the
    documents. Should it list only the pairs that made a difference?
11. **With no real limit on an affix, one long word takes gigabytes.** Give `max_affix_size` its largest
    value, and add one word of 40,000 random letters to the example. Learning takes 1.6 GB, and twice
    the length takes four times as much. Just asking about such a word takes 0.8 GB, so a query could
    exhaust a search's memory. Should the option have a ceiling, or README.md a warning?
12. **Raised digits can be affixes.** Add meter, foot, inch and mile to the example, each with ² and
    with ³. Then meter² expands to meter², meter³. Roman numerals such as Ⅱ and Ⅲ do the same. NOTES.md
    says that an affix never has a digit. Should that cover every kind of numeral?
