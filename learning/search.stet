// Accepts patterns one at a time, best first, until none would shorten the description.

must only panic explicitly

import ./cuts { Side }
import ./grouping { Grouping }
import ./proposals { Evidence, Link, Proposal, can_all_be_made, propose }

// Each of the stems makes a word with each of the affixes, and a stem's words are in one family.
pub data Pattern {
  side: Side,
  // These are sorted. An empty one stands for the bare stem.
  affixes: List<Text>,
  stems: Set<Text>,
  // An estimate of how much shorter this pattern made the description of the vocabulary.
  saved_bits: F64,
}

pub spec fn is_justified(pattern: Pattern, min_stems: Int) -> Bool {
  pattern.stems.size >= min_stems and pattern.saved_bits > 0.0
}

// An affix to grow patterns from, and the priority of the best one when it was last tried.
data Seed { affix: Size, priority: F64 }

// Returns the patterns in the order that they were accepted, and unites the families that they
// link.
pub fn find_patterns(evidence: Evidence, edit grouping: Grouping) -> List<Pattern> {
  proved require evidence.is_about(grouping)

  claim every pattern in result { is_justified(pattern, evidence.options.min_stems) }
  claim evidence.is_about(grouping) and grouping.partition.apart == old grouping.partition.apart

  var seeds = Heap<Seed>()
  for affix in 0..evidence.candidates.affixes.size {
    invariant every seed in seeds.items() { seed.affix < evidence.candidates.affixes.size }

    seeds.push(Seed { affix, priority: F64.infinity() }, goes_first)
  }

  var patterns = List<Pattern>()
  while seeds.pop(goes_first) is some(seed) {
    invariant every each in seeds.items() { each.affix < evidence.candidates.affixes.size }
    invariant evidence.is_about(grouping)
      and grouping.partition.apart == old grouping.partition.apart
    invariant every pattern in patterns { is_justified(pattern, evidence.options.min_stems) }

    proposal = propose(seed.affix, evidence, grouping) else continue

    // Accepting a pattern seldom makes another one better, so a seed only has to be tried again
    // when it reaches the top. It's tried again after it succeeds too, since it may have more.
    priority = proposal.worth.priority
    is_best = seeds.peek() is not some(rival) or rival.priority <= priority
    seeds.push(Seed { affix: seed.affix, priority }, goes_first)
    if not is_best { continue }

    make_links(proposal.links, edit grouping)
    record(edit patterns, pattern_of(proposal, evidence))
  }

  patterns
}

fn make_links(links: Map<Text, Link>, edit grouping: Grouping) {
  proved require can_all_be_made(links, grouping)

  claim identical(grouping.words, old grouping.words)
    and grouping.partition.apart == old grouping.partition.apart

  for _, link in links {
    invariant identical(grouping.words, old grouping.words)
      and grouping.partition.apart == old grouping.partition.apart
    invariant every stem, waiting in links {
      if _rest.has(stem) { grouping.leaves_alone(old grouping, waiting.anchors) }
    }

    prove grouping.leaves_alone(old grouping, link.anchors)
    prove grouping.can_unite(link.anchors)
    grouping.unite(link.anchors)
  }
}

fn goes_first(a: Seed, b: Seed) -> Bool { (-a.priority, a.affix) < (-b.priority, b.affix) }

fn pattern_of(proposal: Proposal, evidence: Evidence) -> Pattern {
  proved require proposal.affixes.size >= 1
    and every affix in proposal.affixes { affix < evidence.candidates.affixes.size }

  claim result.stems.size == proposal.links.size
  claim identical(result.saved_bits, proposal.worth.saved_bits)

  candidates = evidence.candidates
  Pattern {
    side: candidates.affixes[proposal.affixes[0]].affix.side,
    affixes: proposal.affixes.map(affix => candidates.affixes[affix].affix.text).sorted(),
    stems: Set.of(proposal.links.keys()),
    saved_bits: proposal.worth.saved_bits,
  }
}

// The same affixes can be accepted again, for stems that had to wait. They're still one pattern.
fn record(edit patterns: List<Pattern>, take pattern: Pattern) {
  claim every min_stems: Int {
    if is_justified(old pattern, min_stems)
        and (old patterns).all(each => is_justified(each, min_stems)) {
      every each in patterns { is_justified(each, min_stems) }
    }
  }

  at = patterns.find_where(each => each.side == pattern.side and each.affixes == pattern.affixes)
  if at is some(earlier) {
    patterns[earlier].stems.add_all(pattern.stems)
    patterns[earlier].saved_bits += pattern.saved_bits
  } else {
    patterns.push(pattern)
  }
}
