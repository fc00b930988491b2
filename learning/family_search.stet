// Finds the families that the caller's ties and the documents allow, with as many searches for
// patterns as that takes.

must only panic explicitly

import ./chains { pairs_respect }
import ./documents { Occurrences }
import ./family_list { number_of }
import ./first_families { first_families, is_in, is_recorded_as_apart, are_together_in_kinship }
import ./grouping { Grouping }
import ./lookalikes { CloseForms, Referee, Scales }
import ./proposals { SearchSpace }
import ./search {
  Pattern, find_patterns, has_candidates, is_justified, is_shared, patterns_respect,
}
import ./ties { Ties }
import ./vocabulary { Vocabulary }

pub data SearchResult {
  patterns: List<Pattern>,
  grouping: Grouping,
  lookalikes: List<(Text, Text)>,
}

// Whether a grouping has no pair's words in one family at present.
spec fn are_apart_in_grouping(
  pairs: [(Text, Text)],
  vocabulary: Vocabulary,
  grouping: Grouping,
) -> Bool {
  every (first, second) in pairs {
    number_of(first, vocabulary, grouping) < 0
      or number_of(first, vocabulary, grouping) != number_of(second, vocabulary, grouping)
  }
}

pub fn find_families(
  vocabulary: Vocabulary,
  space: SearchSpace,
  ties: Ties,
  occurrences: Occurrences,
) -> SearchResult {
  proved require identical(space.candidates.words, vocabulary.words)
  proved require every (first, second) in ties.joins {
    vocabulary.words.has(first) and vocabulary.words.has(second)
  }

  claim identical(result.grouping.words, vocabulary.words)
  claim are_apart_in_grouping(ties.separations, vocabulary, result.grouping)
  claim are_apart_in_grouping(result.lookalikes, vocabulary, result.grouping)
  claim every (first, second) in ties.joins {
    are_together_in_kinship(first, second, vocabulary, result.grouping.kinship)
  }

  claim every word in vocabulary.words {
    if vocabulary.words.position(word) is some(at) and result.grouping.was_joined.get(at) == true {
      is_in(word, ties.joins)
    }
  }

  claim every pattern in result.patterns {
    is_justified(pattern, space.options.min_stems)
      and is_shared(pattern, result.grouping)
      and has_candidates(pattern, space)
  }

  claim every boundary: List<Text> {
    if pairs_respect(ties.joins, boundary) and patterns_respect(result.patterns, boundary) {
      result.grouping.respects(boundary)
    }
  }

  scales = Scales(occurrences, vocabulary, space, ties)
  close = CloseForms(scales)
  var referee = Referee(scales, close)

  // One search is enough, unless joins put two lookalikes in a family before the referee saw them.
  loop {
    // The referee can only be too late for a pair that's new, and there are only so many.
    decreases Int.max_value() - referee.found.size
    invariant identical(referee.scales, scales) and not referee.was_too_late

    apart = copy ties.separations + copy close.lookalikes + referee.lookalikes()
    var grouping = Grouping(vocabulary, first_families(vocabulary, ties, apart))
    prove every boundary: List<Text> {
      if pairs_respect(ties.joins, boundary) { grouping.respects(boundary) }
    }

    prove every (first, second) in referee.lookalikes() {
      is_recorded_as_apart(first, second, vocabulary, grouping.kinship.apart)
    }

    proof overseen_pairs_are_recorded(referee, grouping)
    patterns = find_patterns(space, edit referee, edit grouping)
    if referee.was_too_late {
      referee.start_again()
      continue
    }

    prove every (first, second) in apart {
      is_recorded_as_apart(first, second, vocabulary, grouping.kinship.apart)
    }

    proof overseen_pairs_are_recorded(referee, grouping)
    prove are_apart_in_grouping(apart, vocabulary, grouping)
    prove are_apart_in_grouping(referee.lookalikes(), vocabulary, grouping)
    lookalikes = (copy close.lookalikes + referee.lookalikes()).sorted()
    return SearchResult { patterns, grouping, lookalikes }
  }
}

// The referee has its pairs as numbers, and the rest of this file has them as words.
proof fn overseen_pairs_are_recorded(referee: Referee, grouping: Grouping) {
  require identical(referee.scales.vocabulary.words, grouping.words), not referee.was_too_late

  spec pairs = referee.lookalikes()

  claim referee.oversees(grouping) == every (first, second) in pairs {
    is_recorded_as_apart(first, second, referee.scales.vocabulary, grouping.kinship.apart)
  }
}
