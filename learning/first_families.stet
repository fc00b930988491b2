// Makes the families that the search starts from, out of the joins and the pairs to keep apart.

must only panic explicitly

import ./chains { are_on_one_side, pairs_respect }
import ./kinship { Kinship, Pair }
import ./ties { Ties }
import ./vocabulary { Vocabulary, text_at }

// Every joined word is in the vocabulary. A word that isn't is never in a family, so it needs no
// keeping apart.
pub fn first_families(vocabulary: Vocabulary, ties: Ties, apart: [(Text, Text)]) -> Kinship {
  proved require every (first, second) in ties.joins {
    vocabulary.words.has(first) and vocabulary.words.has(second)
  }

  proved require every (first, second) in apart { not ties.are_joined(first, second) }

  claim result.word_count() == vocabulary.words.size
  claim every (first, second) in apart {
    is_recorded_as_apart(first, second, vocabulary, result.apart)
  }

  claim every (first, second) in ties.joins {
    are_together_in_kinship(first, second, vocabulary, result)
  }

  claim has_only_joins(result, vocabulary, ties) and follows_joins(result, vocabulary, ties)

  var kinship = Kinship(vocabulary.words.size)
  for at, (first, second) in ties.joins {
    invariant kinship.word_count() == vocabulary.words.size and kinship.apart.is_empty()
    invariant has_only_joins(kinship, vocabulary, ties)
    invariant follows_joins(kinship, vocabulary, ties)
    invariant every (a, b) in ties.joins[..at] {
      are_together_in_kinship(a, b, vocabulary, kinship)
    }

    if pair_of(first, second, vocabulary) is some(pair) {
      prove text_at(vocabulary.words, pair.first) == first
        and text_at(vocabulary.words, pair.second) == second
      kinship.unite(pair.first, pair.second)
    }
  }

  spec joined = kinship.partition
  for at, (first, second) in apart {
    invariant identical(kinship.partition, joined)
    invariant every (a, b) in apart[..at] { is_recorded_as_apart(a, b, vocabulary, kinship.apart) }

    if pair_of(first, second, vocabulary) is some(pair) { kinship.keep_apart(pair) }
  }

  kinship
}

fn pair_of(first: Str, second: Str, vocabulary: Vocabulary) -> Pair? {
  Pair {
    first: try vocabulary.words.position(first),
    second: try vocabulary.words.position(second),
  }
}

// Whether words are relatives only if they count as joined.
pub spec fn has_only_joins(kinship: Kinship, vocabulary: Vocabulary, ties: Ties) -> Bool {
  every a in 0..vocabulary.words.size {
    every b in 0..vocabulary.words.size {
      if a != b and kinship.family(a) == kinship.family(b) {
        ties.are_joined(vocabulary.words.key_at(a), vocabulary.words.key_at(b))
          and is_in(vocabulary.words.key_at(a), ties.joins)
      }
    }
  }
}

// Whether a family crosses only a boundary that some join does.
pub spec fn follows_joins(kinship: Kinship, vocabulary: Vocabulary, ties: Ties) -> Bool {
  every boundary: List<Text> {
    every a in 0..vocabulary.words.size {
      every b in 0..vocabulary.words.size {
        if pairs_respect(ties.joins, boundary) and kinship.family(a) == kinship.family(b) {
          are_on_one_side(text_at(vocabulary.words, a), text_at(vocabulary.words, b), boundary)
        }
      }
    }
  }
}

pub spec fn are_together_in_kinship(
  first: Text,
  second: Text,
  vocabulary: Vocabulary,
  kinship: Kinship,
) -> Bool {
  vocabulary.words.position(first) is some(a)
    and vocabulary.words.position(second) is some(b)
    and kinship.family(a) == kinship.family(b)
}

// Whether two words are among the pairs that a Kinship has to keep apart from now on, or one of
// them isn't in the vocabulary.
pub spec fn is_recorded_as_apart(
  first: Text,
  second: Text,
  vocabulary: Vocabulary,
  apart: [Pair],
) -> Bool {
  a = vocabulary.words.position(first) else return true
  b = vocabulary.words.position(second) else return true
  any pair in apart { pair.first == a and pair.second == b }
}

pub spec fn is_in(word: Text, pairs: [(Text, Text)]) -> Bool {
  any (first, second) in pairs { first == word or second == word }
}
