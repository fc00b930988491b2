# Notes

## Open questions
None.

## Rules that must always hold
1. A word's pieces join back into exactly that word, whether or not it was in my list.
2. A pattern is accepted only if at least as many different stems share it as I asked for: each makes a word of my list, or one that I joined, with each of its affixes.
3. A pattern is kept only if it shortens the description of my vocabulary. That's judged by the learner's estimate as the pattern is accepted, and not again after later ones.
4. Every word that was learned from is in exactly one family. Two words share one only if a chain of my joins and accepted patterns leads from one to the other.
5. Two words that I separated are never in one expansion and never get the same family, whatever I join, and whether or not they were learned from.
6. Words that I joined, directly or through other joins, are always in one family and in each other's expansions, whatever the limit on an expansion.
7. In a family with no joined word, no two words are ones that the documents show to be lookalikes, however many affixes lie between them.
8. Documents with fewer than 32 different words, however many I add, change nothing that's learned except through the counts of their words. That includes which words the longer ones keep apart.
9. Every expansion includes the word that I asked about, and repeats no word.
10. A new word that's linked to a family gets that of the commonest word that a pattern links it to.
11. The limit on an expansion changes no family, pattern, lookalike, pieces or basis. A shortened expansion has only words that the full one has, in the same order, and its size plus the number left out is the size of the full one.
12. The same words, documents, joins and separations give the same result, in whatever order I add them, so long as all are accepted.
13. A word, a document, a join or a separation that's refused changes nothing.
14. Learning and looking up always end, and no input makes them panic unless there's no room for it.

## Other rules
### Patterns
- Stems are different if they're spelled differently, even if they end up in one family, as Turkish oluştur and oluşturul do, or their words are already joined. A common word counts as one stem, like any other.
- A word with a count of 0 is accepted, and treated as never counted.
- A text of three letters or more isn't an affix if its counts show that it's used more as a word than as an affix, like the "name" of "filename". Other cuts of such a compound may still be learned.
- A pattern's affixes never all have the same letter next to the stem, since that letter belongs to the stem: it's create and create-d, or no pattern.
- Words are cut between code points, so a vowel sign or a combining accent can be an affix.
- A pattern lists the stems that it was used for. A stem that takes a larger pattern isn't listed again under a smaller one, and doesn't count toward that one's `min_stems`.
- Two families can have the same stem, so a stem isn't a key for a family.

### Keeping words apart
- Where a pattern and joins would bring separated words or lookalikes together, the pattern gives way for that stem. If two stems are each harmless alone, the one whose pattern is accepted first keeps it. Within one pattern, their spelling decides.
- Documents never link words, and don't count against a word that's in just a few.
- Relatives are expected to meet in a quarter of the documents that count in full, and in fewer of the shorter ones, whatever the corpus.
- Two forms that are several affixes apart are weighed only when a pattern is about to link them. So they aren't listed as lookalikes if something else has kept them apart, and a join or a separation can change which such pairs are listed.
- A third form that goes with two words clears them even if it ends up in another family. It has to have the stem that they're weighed for, and differ from them only by affixes that enough stems take.

### New words and expansions
- A new word is linked to at most one family, and doesn't become part of it. Its pieces come from the pattern that linked it, so its stem may differ from the family's.
- Guesses that are separated from each other are left out first. So a new word doesn't stand alone for being separated from one of those.
- A new word that's left with no guess isn't tried with a shorter affix.
- Guessed forms have no counts, so their order means nothing.
- A join protects a word from the limit only in the expansions of the words that it's joined to. If I join "find" to "found", the expansion of "finds" may leave out either.
