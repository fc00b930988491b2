// Accepts patterns one at a time, best first, until none would shorten the description.

must only panic explicitly

part proofs/sharing

import ./chains { are_on_one_side }
import ./cuts { Side, attached }
import ./lookalikes { Referee }
import ./grouping { Grouping }
import ./plan { Plan, keeps_pairs_apart }
import ./proposals { SearchSpace, Link, Proposal, are_planned, can_all_be_made, propose }

// Each of the stems makes a word with each of the affixes, and a stem's words are in one family.
pub data Pattern {
  side: Side,
  // These are sorted. An empty one stands for the bare stem.
  affixes: List<Text>,
  stems: Set<Text>,
  // An estimate of how much shorter this pattern made the description of the vocabulary.
  saved_bits: F64,
}

pub spec fn is_justified(pattern: Pattern, min_stems: Int) -> Bool {
  pattern.stems.size >= min_stems and pattern.saved_bits > 0.0
}

// Whether each stem makes a word with each of two or more different affixes, all in one family.
pub spec fn is_shared(pattern: Pattern, grouping: Grouping) -> Bool {
  pattern.affixes.size >= 2
    and pattern.affixes.all_distinct(affix => affix)
    and every stem in pattern.stems { takes(stem, pattern.side, pattern.affixes, grouping) }
}

pub spec fn takes(stem: [u8], side: Side, affixes: [Text], grouping: Grouping) -> Bool {
  every first in affixes {
    every second in affixes {
      grouping.relates(attached(stem, side, first), attached(stem, side, second))
    }
  }
}

// Whether the words that a pattern makes of any one stem never cross a boundary.
pub spec fn Pattern.respects(self, boundary: [Text]) -> Bool {
  every stem in @stems {
    every first in @affixes {
      every second in @affixes {
        are_on_one_side(attached(stem, @side, first), attached(stem, @side, second), boundary)
      }
    }
  }
}

pub spec fn patterns_respect(patterns: [Pattern], boundary: [Text]) -> Bool {
  every pattern in patterns { pattern.respects(boundary) }
}

// Whether each of a pattern's affixes is one of the candidates.
pub spec fn has_candidates(pattern: Pattern, space: SearchSpace) -> Bool {
  every text in pattern.affixes {
    any candidate in space.candidates.affixes {
      candidate.affix.side == pattern.side and candidate.affix.text == text
    }
  }
}

// An affix to grow patterns from, and the priority of the best one when it was last tried.
data Seed { affix: Size, priority: F64 }

spec fn are_candidates(seeds: [Seed], space: SearchSpace) -> Bool {
  every seed in seeds { seed.affix < space.candidates.affixes.size }
}

// Returns the patterns in the order that they were accepted, and unites the families that they
// link.
pub fn find_patterns(
  space: SearchSpace,
  edit referee: Referee,
  edit grouping: Grouping,
) -> List<Pattern> {
  proved require space.is_about(grouping) and referee.oversees(grouping)

  claim referee.grew_from(old referee) and referee.oversees(grouping)

  // These are for the loops to end by, as `Referee.approves` explains.
  claim referee.found.size >= old referee.found.size
  claim referee.was_too_late == old referee.was_too_late
    or referee.found.size > old referee.found.size

  claim every pattern in result { is_justified(pattern, space.options.min_stems) }
  claim every pattern in result {
    is_shared(pattern, grouping) and has_candidates(pattern, space)
  }

  claim space.is_about(grouping) and grouping.grew_from(old grouping)
  claim every boundary: List<Text> {
    if (old grouping).respects(boundary) and patterns_respect(result, boundary) {
      grouping.respects(boundary)
    }
  }

  var seeds = Heap<Seed>()
  for affix in 0..space.candidates.affixes.size {
    seeds.push(Seed { affix, priority: F64.infinity() }, goes_first)
  }

  var patterns = List<Pattern>()
  word_count = grouping.stems.size
  for round in 0..word_count {
    // Each round unites groups, so the proposals always run out before the rounds do.
    invariant grouping.partition.group_count() <= word_count - round

    // No word ever leaves a relative.
    invariant space.is_about(grouping) and grouping.grew_from(old grouping)

    // Families grow only along the patterns that have been accepted.
    invariant every boundary: List<Text> {
      if (old grouping).respects(boundary) and patterns_respect(patterns, boundary) {
        grouping.respects(boundary)
      }
    }

    proposal = next_proposal(edit seeds, space, edit referee, edit grouping) else break
    spec before = grouping
    make_links(proposal.links, proposal.plan, edit grouping)
    prove every pattern in patterns { is_shared(pattern, grouping) } by {
      stays_shared(pattern, before, grouping)
    }

    pattern = pattern_of(proposal, space)
    proof is_shared_once_linked(proposal, pattern, space, before, grouping)
    prove every boundary: List<Text> {
      if before.respects(boundary) and pattern.respects(boundary) { grouping.respects(boundary) }
    } by {
      links_respect(proposal, pattern, space, before, boundary)
    }

    record(edit patterns, pattern, proof_only(grouping))
  }

  patterns
}

// Returns the best proposal that the documents have nothing against.
fn next_proposal(
  edit seeds: Heap<Seed>,
  space: SearchSpace,
  edit referee: Referee,
  edit grouping: Grouping,
) -> Proposal? {
  proved require space.is_about(grouping) and referee.oversees(grouping)
  proved require are_candidates(seeds.items(), space)

  claim are_candidates(seeds.items(), space)
  claim referee.grew_from(old referee) and referee.oversees(grouping)

  // These are for the loops to end by, as `Referee.approves` explains.
  claim referee.found.size >= old referee.found.size
  claim referee.was_too_late == old referee.was_too_late
    or referee.found.size > old referee.found.size

  claim grouping.grew_from(old grouping) and grouping.has_moved_no_word(old grouping)
  claim if result is some(proposal) { proposal.is_sound(space, grouping) }

  loop {
    // Each retry needs a new pair of lookalikes, and there are only so many.
    decreases Int.max_value() - referee.found.size

    proposal = try best_proposal(edit seeds, space, grouping)
    if referee.approves(proposal, edit grouping) { return proposal }
  }
}

// Accepting a pattern seldom makes another one better, so a seed only has to be tried again when it
// reaches the top. One that has no pattern left is dropped. The winner stays, since it may have
// more.
fn best_proposal(edit seeds: Heap<Seed>, space: SearchSpace, grouping: Grouping) -> Proposal? {
  proved require space.is_about(grouping) and are_candidates(seeds.items(), space)

  claim are_candidates(seeds.items(), space)
  claim if result is some(proposal) { proposal.is_sound(space, grouping) }

  var set_aside = List<Seed>(), best: (Seed, Proposal)? = none
  while seeds.pop(goes_first) is some(seed) {
    decreases seeds.size
    invariant are_candidates(seeds.items(), space) and are_candidates(set_aside, space)

    leader = best?.0
    if leader is some(rival) and goes_first(rival, seed) {
      set_aside.push(seed)
      break
    }

    proposal = propose(seed.affix, space, grouping) else continue
    tried = Seed { affix: seed.affix, priority: proposal.worth.priority }
    set_aside.push(tried)
    is_best = is_no_better(leader, tried) and is_no_better(seeds.peek(), tried)
    if is_best or leader is not some(rival) or goes_first(tried, rival) { best = (tried, proposal) }
    if is_best { break }
  }

  for seed in set_aside { seeds.push(seed, goes_first) }

  (_, proposal) = try take best
  proposal
}

fn is_no_better(rival: Seed?, seed: Seed) -> Bool {
  rival is not some(other) or other.priority <= seed.priority
}

fn make_links(links: Map<Text, Link>, plan: ProofOnly<Plan>, edit grouping: Grouping) {
  proved require can_all_be_made(links, grouping) and are_planned(links, plan, grouping)

  claim grouping.grew_from(old grouping) and grouping.kinship.apart == old grouping.kinship.apart
  claim every _, link in links { grouping.has_united(link.anchors) }
  claim grouping.partition.group_count() <= (old grouping.partition).group_count() - links.size
  claim every boundary: List<Text> {
    if (old grouping).respects(boundary) and all_respect(links, old grouping, boundary) {
      grouping.respects(boundary)
    }
  }

  proof keeps_pairs_apart(plan, grouping.kinship)
  for _, link in links {
    // No word ever leaves a relative.
    invariant grouping.grew_from(old grouping)
    invariant if grouping.has_joins { keeps_to(plan, old grouping, grouping) }
    invariant every boundary: List<Text> {
      if (old grouping).respects(boundary) and all_respect(links, old grouping, boundary) {
        grouping.respects(boundary)
      }
    }

    invariant every stem, waiting in links {
      if _rest.has(stem) {
        grouping.leaves_alone(old grouping, waiting.anchors)
      } else {
        grouping.has_united(waiting.anchors)
      }
    }

    prove grouping.leaves_alone(old grouping, link.anchors)
    prove grouping.can_unite(link.anchors)

    // With joins, the plan shows this. Without them, no other link has touched these families.
    prove grouping.may_unite(link.anchors)
    grouping.unite(link.anchors)
  }
}

fn goes_first(a: Seed, b: Seed) -> Bool { (-a.priority, a.affix) < (-b.priority, b.affix) }

fn pattern_of(proposal: Proposal, space: SearchSpace) -> Pattern {
  proved require proposal.affixes.size >= 1
    and every affix in proposal.affixes { affix < space.candidates.affixes.size }

  claim result.is_made_of(proposal, space)
  claim result.stems.size == proposal.links.size
  claim identical(result.saved_bits, proposal.worth.saved_bits)

  candidates = space.candidates
  Pattern {
    side: candidates.affixes[proposal.affixes[0]].affix.side,
    affixes: proposal.affixes.map(affix => candidates.affixes[affix].affix.text).sorted(),
    stems: Set.of(proposal.links.keys()),
    saved_bits: proposal.worth.saved_bits,
  }
}

// The same affixes can be accepted again, for stems that had to wait. They're still one pattern.
fn record(edit patterns: List<Pattern>, take pattern: Pattern, grouping: ProofOnly<Grouping>) {
  proved require is_shared(pattern, grouping)
    and every each in patterns { is_shared(each, grouping) }

  claim every each in patterns { is_shared(each, grouping) }
  claim every each in patterns {
    each.has_affixes_of(old pattern) or any earlier in old patterns { each.has_affixes_of(earlier) }
  }

  claim every boundary: List<Text> {
    if patterns_respect(patterns, boundary) {
      (old pattern).respects(boundary) and patterns_respect(old patterns, boundary)
    }
  }

  claim every min_stems: Int {
    if is_justified(old pattern, min_stems)
        and (old patterns).all(each => is_justified(each, min_stems)) {
      every each in patterns { is_justified(each, min_stems) }
    }
  }

  at = patterns.find_where(each => each.side == pattern.side and each.affixes == pattern.affixes)
  if at is some(earlier) {
    patterns[earlier].stems.add_all(pattern.stems)
    patterns[earlier].saved_bits += pattern.saved_bits
  } else {
    patterns.push(pattern)
  }
}
