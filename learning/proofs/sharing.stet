// Why a pattern's stems share it once its links are made, and go on sharing it.

part of search

proof fn stays_shared(pattern: Pattern, before: Grouping, after: Grouping) {
  require after.grew_from(before), is_shared(pattern, before)

  claim is_shared(pattern, after)
}

spec fn Pattern.is_made_of(self, proposal: Proposal, space: SearchSpace) -> Bool {
  candidates = space.candidates.affixes
  proposal.affixes.size >= 1
    and (every affix in proposal.affixes { affix < candidates.size })
    and @side == candidates[proposal.affixes[0]].affix.side
    and is_permutation(@affixes, texts_of(proposal.affixes, space))
    and (every stem in @stems { proposal.links.has(stem) })
    and every stem, _ in proposal.links { @stems.has(stem) }
}

spec fn texts_of(affixes: [Size], space: SearchSpace) -> [Text] {
  affixes.map(affix => space.candidates.affixes.get(affix)?.affix.text else "")
}

proof fn is_shared_once_linked(
  proposal: Proposal,
  pattern: Pattern,
  space: SearchSpace,
  before: Grouping,
  after: Grouping,
) {
  require proposal.is_sound(space, before), pattern.is_made_of(proposal, space)
  require after.grew_from(before),
    every _, link in proposal.links { after.has_united(link.anchors) }

  claim is_shared(pattern, after) and has_candidates(pattern, space)

  spec texts = texts_of(proposal.affixes, space)
  prove every stem, link in proposal.links {
    every at, text in texts {
      after.word_at(link.anchors[at].word) == attached(stem, pattern.side, text)
    }
  }

  prove every stem, _ in proposal.links { takes(stem, pattern.side, texts, after) }

  // The words of any one link are in different groups, so their affixes differ.
  spec link = proposal.links.entry_list()[0].value
  prove every i in 0..texts.size {
    every j in 0..i { link.anchors[i].word != link.anchors[j].word }
  }

  prove every i in 0..texts.size {
    every j in 0..i {
      after.word_at(link.anchors[i].word) != after.word_at(link.anchors[j].word)
    }
  }
}

spec fn Pattern.has_affixes_of(self, other: Pattern) -> Bool {
  @side == other.side and @affixes == other.affixes
}

// Whether words are relatives only if the plan says that they will be.
spec fn keeps_to(plan: Plan, before: Grouping, after: Grouping) -> Bool {
  every a in 0..after.stems.size {
    every b in 0..after.stems.size {
      if after.family(a) == after.family(b) {
        plan.fate(a, before.kinship) == plan.fate(b, before.kinship)
      }
    }
  }
}

spec fn all_respect(links: Map<Text, Link>, grouping: Grouping, boundary: [Text]) -> Bool {
  every _, link in links { grouping.has_on_one_side(link.anchors, boundary) }
}

// A pattern's links unite only the words that it makes.
proof fn links_respect(
  proposal: Proposal,
  pattern: Pattern,
  space: SearchSpace,
  grouping: Grouping,
  boundary: [Text],
) {
  require proposal.is_sound(space, grouping), pattern.is_made_of(proposal, space)

  claim if pattern.respects(boundary) { all_respect(proposal.links, grouping, boundary) }
}
