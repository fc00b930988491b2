// Learns stems and affixes from a counted word list, so that a search can treat related forms alike
// in a language that it has no stemmer for.

pub module

import ./corpus

pub type Corpus = corpus.Corpus
pub type Problem = corpus.Problem
