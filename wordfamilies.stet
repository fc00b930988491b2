// Learns stems and affixes from a counted word list, so that a search can treat related forms alike
// in a language that it has no stemmer for.

pub module

must terminate
must only panic explicitly

import ./corpus
import ./learning/cuts
import ./learning/family_list
import ./learning/options
import ./learning/search
import ./model

pub type Corpus = corpus.Corpus
pub type Problem = corpus.Problem
pub type Options = options.Options
pub type Sides = options.Sides
pub type StemCount = options.StemCount
pub type Positive = options.Positive

pub type Model = model.Model
pub type Family = family_list.Family
pub type Pattern = search.Pattern
pub type Side = cuts.Side
pub type Pieces = cuts.Pieces
pub type Expansion = model.Expansion
pub type Basis = model.Basis
