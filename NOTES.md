# Notes

## Open questions
None.

## Rules that must always hold
1. A word's pieces join back into exactly that word, whether or not it was in my list.
2. A pattern is accepted only if at least as many different stems share it as I asked for: each makes a word of my list, or one that I joined, with each of its affixes.
3. A pattern is kept only if it shortens the description of my vocabulary.
4. Two words that I separated are never in one expansion and never get the same family, whatever I join, and whether or not they were learned from.
5. Every expansion includes the word that I asked about, and repeats no word.
6. Every word that was learned from is in exactly one family.
7. The same words, documents, joins and separations give the same result, in whatever order I add them, so long as all are accepted.
8. A word, a document, a join or a separation that's refused changes nothing.
9. Learning and looking up always end, and no input makes them panic unless there's no room for it.
10. Documents with fewer than 32 different words, however many I add, change nothing that's learned except through the counts of their words.
11. Longer documents keep apart exactly the words that they would if the short ones had been given only as counts.
12. Words that I joined, directly or through other joins, are always in one family and in each other's expansions, whatever the limit on an expansion.
13. Two words share a family only if a chain of my joins and accepted patterns leads from one to the other.
14. A shortened expansion has only words that the full one has, in the same order, and its size plus the number left out is the size of the full one.
15. The limit on an expansion changes no family, pattern, lookalike, pieces or basis.
16. A new word that's linked to a family gets that of the commonest word that a pattern links it to.
17. In a family with no joined word, no two words are ones that the documents show to be lookalikes, however many affixes lie between them.

## Other rules
- Only suffixes are learned unless the caller asks for prefixes, because in most languages that were tried a prefix changes the meaning (lock, unlock).
- "Enough" stems is an option, and 4 by default. Stems are different if they're spelled differently, even if they end up in one family, as Turkish oluştur and oluşturul do.
- A pattern's saving is judged as it's accepted, by the learner's estimate, and isn't judged again after later patterns.
- The rate at which relatives are expected to meet is fixed, and isn't measured in each corpus. It's a quarter of the documents that count in full, and less in shorter ones.
- Every two common forms of a stem are weighed against each other, however many it has. Nothing limits that work.
- Two forms that are several affixes apart are weighed only when a pattern is about to link them. So they aren't listed as lookalikes if something else has kept them apart, and a join or a separation can change which such pairs are listed.
- A third form that goes with two words clears them even if it ends up in another family. It has to have the stem that they're weighed for, and differ from them only by affixes that enough stems take.
- A model can't be saved, so a program learns again each time that it starts.
- A word with a count of 0 is accepted, and treated as never counted.
- A common word counts as one stem, like any other. Counts order a family, apply `min_count` and tell compounds from affixes.
- A text of three letters or more isn't an affix if it's used more as a word than as an affix, like the "name" of "filename". Other cuts of such a compound may still be learned.
- A pattern's affixes never all have the same letter next to the stem, since that letter belongs to the stem: it's create and create-d, or no pattern.
- Words are cut between code points, so a vowel sign or a combining accent can be an affix.
- Two families can have the same stem, so a stem isn't a key for a family.
- A family's stem is that of its first word. If it has a joined word, its other words may have other stems.
- A joined word that's rarer than `min_count`, or was never counted, is learned from as if it had exactly that count.
- Beyond that, a join is no evidence for or against a pattern. A stem counts toward a pattern even if its words are already joined.
- A join or a separation that contradicts the earlier ones is refused, and the problem names the two words of a separation that's in the way.
- Two words that count as joined are never lookalikes. Where a pattern and joins would bring separated words or other lookalikes together, the pattern gives way for that stem.
- If two stems are each harmless alone, the one whose pattern is accepted first keeps it. Within one pattern, their spelling decides.
- The model lists joins and separations as they were given, in that order and with any repeats.
- A pattern lists the stems that it was used for. A stem that takes a larger pattern isn't listed again under a smaller one, and doesn't count toward that one's `min_stems`.
- Keeping two words apart, by a separation or by documents, changes which patterns pay. So other words can lose or gain relatives too.
- Documents never link words, and don't count against a word that's in just a few.
- The search tries an affix with only the 256 commonest affixes of each stem, so a stem that has thousands of endings may be left as several families.
- A new word is linked to at most one family, and doesn't become part of it. Its pieces come from the pattern that linked it, so its stem may differ from the family's.
- Guesses that are separated from each other are left out first. So a new word doesn't stand alone for being separated from one of those.
- A new word that's left with no guess isn't tried with a shorter affix.
- Guessed forms have no counts, so their order means nothing. The limit keeps those that come first.
- Under the limit, the word that I asked about and those joined to it get their places first, and its commonest other relatives get any that remain. An expansion is over the limit only if those joined words alone are.
- A join protects a word from the limit only in the expansions of the words that it's joined to. If I join "find" to "found", the expansion of "finds" may leave out either.
