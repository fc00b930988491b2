import ./kinship { Kinship, Pair }
import ./vocabulary { Vocabulary }

const verbs = "climb climbs climbed jump jumps jumped walk walks walked"

// Returns the affixes and the stems of the pattern that grows from a seed.
fn grown(
  text: Str,
  seed: Str,
  apart: [(Str, Str)] = [],
  joins: [(Str, Str)] = [],
) -> (Text, Text)? {
  options = Options { min_stems: 3 }
  vocabulary = Vocabulary(Map<Text, Int>.of(text.words().list(), word => (word, 1)), 1)
  candidates = Candidates(vocabulary, options)
  var kinship = Kinship(vocabulary.words.size)
  for (first, second) in joins {
    kinship.unite(try vocabulary.words.position(first), try vocabulary.words.position(second))
  }

  for (first, second) in apart {
    kinship.keep_apart(Pair {
      first: try vocabulary.words.position(first),
      second: try vocabulary.words.position(second),
    })
  }

  at = try candidates.affixes.find_where(candidate => candidate.affix.text == seed)
  space = SearchSpace { candidates, spelling: Spelling(vocabulary.words), options }
  proposal = try propose(at, space, Grouping(vocabulary, kinship))
  affixes = proposal.affixes.map(affix => "-{candidates.affixes[affix].affix.text}")
  (affixes.sorted().join(" "), proposal.links.keys().join(" "))
}

test "a pattern grows from its rarest affix" {
  expect grown("{verbs} glass", "ed") == ("- -ed -s", "climb jump walk")
  expect grown("{verbs} glass", "s") == ("- -s", "climb jump walk")
  expect grown("{verbs} glass", "") is none
}

test "a pattern stops growing when it would have too few stems" {
  expect grown("{verbs} glass", "ed", [("walk", "walks")]) == ("- -ed", "climb jump walk")
}

test "one of two stems gives way if a join lets them bring a pair together" {
  words = "{verbs} paint paints painted glass"
  joins = [("jump", "walk")]
  expect grown(words, "ed", joins: joins) == ("- -ed -s", "climb jump paint walk")
  expect grown(words, "ed", [("jumps", "walked")], joins) == ("- -ed -s", "climb jump paint")
}

test "a family is in only one link" {
  expect grown("{verbs} walkss", "s") == ("- -s", "climb jump walk")
}
