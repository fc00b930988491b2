// Searches for patterns, within what the caller's ties and the documents allow.

must only panic explicitly

import ./chains { pairs_respect }
import ./documents { Occurrences }
import ./lookalikes { CloseForms, Referee, Scales }
import ./family_list { number_of }
import ./grouping { Grouping }
import ./proposals { Evidence }
import ./search {
  Pattern, find_patterns, has_candidates, is_justified, is_shared, patterns_respect,
}
import ./start { first_families, is_in, is_kept_apart, is_kept_together }
import ./ties { Ties }
import ./vocabulary { Vocabulary }

pub data Outcome { patterns: List<Pattern>, grouping: Grouping, lookalikes: List<(Text, Text)> }

spec fn are_parted(pairs: [(Text, Text)], vocabulary: Vocabulary, grouping: Grouping) -> Bool {
  every (first, second) in pairs {
    number_of(first, vocabulary, grouping) < 0
      or number_of(first, vocabulary, grouping) != number_of(second, vocabulary, grouping)
  }
}

pub fn find_families(
  vocabulary: Vocabulary,
  evidence: Evidence,
  ties: Ties,
  occurrences: Occurrences,
) -> Outcome {
  proved require identical(evidence.candidates.words, vocabulary.words)
  proved require every (first, second) in ties.joins {
    vocabulary.words.has(first) and vocabulary.words.has(second)
  }

  claim identical(result.grouping.words, vocabulary.words)
  claim are_parted(ties.separations, vocabulary, result.grouping)
  claim are_parted(result.lookalikes, vocabulary, result.grouping)
  claim every (first, second) in ties.joins {
    is_kept_together(first, second, vocabulary, result.grouping.kinship)
  }

  claim every word in vocabulary.words {
    if vocabulary.words.position(word) is some(at) and result.grouping.was_joined.get(at) == true {
      is_in(word, ties.joins)
    }
  }

  claim every pattern in result.patterns {
    is_justified(pattern, evidence.options.min_stems)
      and is_shared(pattern, result.grouping)
      and has_candidates(pattern, evidence)
  }

  claim every boundary: List<Text> {
    if pairs_respect(ties.joins, boundary) and patterns_respect(result.patterns, boundary) {
      result.grouping.respects(boundary)
    }
  }

  scales = Scales(occurrences, vocabulary, evidence, ties)
  close = CloseForms(scales)
  var referee = Referee(scales, close)

  // One search is enough, unless joins put two lookalikes in a family before the referee saw them.
  loop {
    // The referee can only be too late for a pair that's new, and there are only so many.
    decreases Int.max_value() - referee.found.size
    invariant identical(referee.scales, scales) and not referee.was_too_late

    apart = copy ties.separations + copy close.lookalikes + referee.lookalikes()
    var grouping = Grouping(vocabulary, first_families(vocabulary, ties, apart))
    prove every boundary: List<Text> {
      if pairs_respect(ties.joins, boundary) { grouping.respects(boundary) }
    }

    prove every (first, second) in referee.lookalikes() {
      is_kept_apart(first, second, vocabulary, grouping.kinship.apart)
    }

    proof oversees_means_kept_apart(referee, grouping)
    patterns = find_patterns(evidence, edit referee, edit grouping)
    if referee.was_too_late {
      referee.start_again()
      continue
    }

    prove every (first, second) in apart {
      is_kept_apart(first, second, vocabulary, grouping.kinship.apart)
    }

    proof oversees_means_kept_apart(referee, grouping)
    prove are_parted(apart, vocabulary, grouping)
    prove are_parted(referee.lookalikes(), vocabulary, grouping)
    lookalikes = (copy close.lookalikes + referee.lookalikes()).sorted()
    return Outcome { patterns, grouping, lookalikes }
  }
}

// The referee has its pairs as numbers, and the rest of this file has them as words.
proof fn oversees_means_kept_apart(referee: Referee, grouping: Grouping) {
  require identical(referee.scales.vocabulary.words, grouping.words), not referee.was_too_late

  spec pairs = referee.lookalikes()

  claim referee.oversees(grouping) == every (first, second) in pairs {
    is_kept_apart(first, second, referee.scales.vocabulary, grouping.kinship.apart)
  }
}
