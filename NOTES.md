# Notes

## Open questions
- The spec doesn't say which end of a word affixes are on. Only suffixes are learned unless the caller asks for prefixes, because in most languages that were tried a prefix changes the meaning (lock, unlock).
- It doesn't say how many stems are "enough". That's an option.

## Rules that must always hold
1. A word's pieces join back into exactly that word, whether or not it was in my list.
2. A pattern is accepted only if at least as many different stems share it as I asked for.
3. A pattern is kept only if it shortens the description of my vocabulary.
4. Two words that I separated are never in one family, or in one expansion.
5. Every expansion includes the word that I asked about.
6. Every word that was learned from is in exactly one family.
7. The same words, documents and separations give the same result, in whatever order I add them.
