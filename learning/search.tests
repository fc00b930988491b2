import /tests/languages { Trial }
import /tests/samples { borrowed }

import ./bits { Spelling }
import ./candidates { Candidates }
import ./cuts { pieces_of }
import ./documents { Occurrences }
import ./kinship { Kinship }
import ./lookalikes { CloseForms, Scales }
import ./ties { Ties }
import ./vocabulary { Vocabulary }

// Keeps every seed in one list, and tries the first again until it's still the best.
fn plain_patterns(
  space: SearchSpace,
  edit referee: Referee,
  edit grouping: Grouping,
) -> List<Pattern> {
  var seeds = List.filled_by(space.candidates.affixes.size, affix => (F64.infinity(), affix))
  var accepted = List<Pattern>()
  while seeds.find_min_by(((priority, affix)) => (-priority, affix)) is some(first) {
    (_, affix) = seeds.remove(first)
    proposal = propose(affix, space, grouping) else continue
    is_best = seeds.all(((priority, _)) => priority <= proposal.worth.priority)
    if is_best and referee.approves(proposal, edit grouping) {
      for _, link in proposal.links { grouping.unite(link.anchors) }
      accepted.push(pattern_of(proposal, space))
    }

    seeds.push((proposal.worth.priority, affix))
  }

  accepted.group_by(pattern => (pattern.side, copy pattern.affixes)).map((_, repeats) => Pattern {
    ..repeats[0],
    stems: Set.of(repeats.flat_map(pattern => pattern.stems.keys())),
    saved_bits: repeats.sum(pattern => pattern.saved_bits),
  })
}

fn Trial.start(self) -> (Vocabulary, SearchSpace, Grouping) {
  options = @options()
  vocabulary = Vocabulary(Map.of_pairs(@language().counts), options.min_count)
  candidates = Candidates(vocabulary, options)
  space = SearchSpace { candidates, spelling: Spelling(vocabulary.words), options }
  (vocabulary, space, Grouping(vocabulary, Kinship(vocabulary.words.size)))
}

test "the search accepts the same patterns as a plain one" (trial: Trial) {
  (vocabulary, space, start) = trial.start()
  var occurrences = Occurrences()
  for document in trial.language().documents { occurrences.add_document(borrowed(document)) }

  ties = Ties()
  scales = Scales(occurrences, vocabulary, space, ties)
  close = CloseForms(scales)
  var referee = Referee(scales, close)
  var grouping = copy start, plain = copy start, plain_referee = copy referee
  expect find_patterns(space, edit referee, edit grouping)
    == plain_patterns(space, edit plain_referee, edit plain)
  expect referee.found == plain_referee.found
  expect grouping.partition == plain.partition and grouping.stems == plain.stems
}

test "a link takes credit only for the stem that its families have in common" (trial: Trial) {
  (vocabulary, space, start) = trial.start()
  var grouping = copy start
  for seed in 0..space.candidates.affixes.size {
    proposal = propose(seed, space, grouping) else continue
    make_links(proposal.links, proposal.plan, edit grouping)
    for _, link in proposal.links {
      word = link.anchors[0].word
      stem = pieces_of(vocabulary.words.key_at(word), grouping.stems[word]).stem
      expect link.bits == space.spelling.stem_bits(stem)
    }
  }
}
