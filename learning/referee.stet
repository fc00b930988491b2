// The second pass, which judges two forms that are several affixes apart, when a pattern is about
// to put them in one group.
//
// This can't be done before the search, since some chain of possible affixes links most words that
// start alike. To do it afterward would take a new search for each round of lookalikes.

part of lookalikes

pub type Referee {
  pub readonly scales: read Scales,
  close: read CloseForms,
  // For each word, the ways to read it as a stem with one affix.
  readings: Map<Size, List<Form>>,
  // For a stem and one of its forms, the other forms that it goes with, in order. Several links
  // usually ask for these.
  companions: Map<(Text, Size), List<Size>> = Map(),
  // The lookalikes that have been found so far.
  pub readonly found: Set<Pair> = Set(),
  // Whether this search has found a pair that joins had already put in one family. A family can't
  // be split, so that search has to be thrown away, and the next one starts with the pair apart.
  pub readonly was_too_late: Bool = false,
}
  claim @close.is_about(@scales)
  claim every _, forms in @readings {
    every form in forms { @scales.space.candidates.is_real(form) }
  }
  claim every pair in @found { @scales.may_part(pair) }

spec fn Referee.is_about(self, grouping: Grouping) -> Bool {
  identical(@scales.vocabulary.words, grouping.words)
}

// Whether a grouping keeps apart each pair that has been found, unless one was found too late.
pub spec fn Referee.oversees(self, grouping: Grouping) -> Bool {
  @is_about(grouping)
    and (@was_too_late or every pair in @found { grouping.kinship.apart.has(pair) })
}

// Whether the input is the same as before, and either more pairs have been found or the same ones.
pub spec fn Referee.grew_from(self, before: Referee) -> Bool {
  identical(@scales, before.scales)
    and (@found.size > before.found.size or identical(@found, before.found))
}

pub fn Referee.new(scales: Scales, close: CloseForms) -> Referee {
  proved require close.is_about(scales)

  claim identical(result.scales, scales) and not result.was_too_late

  var readings = Map<Size, List<Form>>()
  if not scales.presences.is_empty() {
    for stem in scales.space.candidates.stems {
      for form in stem.forms { readings.get_or_insert(form.word, []).push(form) }
    }
  }

  Referee { scales, close, readings }
}

pub fn Referee.lookalikes(self) -> List<(Text, Text)> { @scales.texts_of(@found) }

// Gets ready for a new search, whose grouping keeps apart all that have been found.
pub fn Referee.start_again(edit self) {
  claim identical(self, Referee { ..old self, was_too_late: false })

  @was_too_late = false
}

// Returns true if a proposal would put no new lookalikes in one group. Otherwise it has the
// grouping keep them apart, so that the next proposal is a different one.
pub fn Referee.approves(edit self, proposal: Proposal, edit grouping: Grouping) -> Bool {
  proved require @oversees(grouping) and can_all_be_made(proposal.links, grouping)

  claim @grew_from(old self) and @oversees(grouping)
  claim grouping.grew_from(old grouping) and grouping.has_moved_no_word(old grouping)
  claim if result { identical(grouping, old grouping) }

  // The search's loops end because of these. They have to stay short and quick to prove, or a
  // program that adds the package can't use them to show that it terminates.
  claim @found.size >= old @found.size
  claim if result { @was_too_late == old @was_too_late } else { @found.size > old @found.size }

  if @scales.presences.is_empty() { return true }

  var pairs = List<Pair>()
  for _, link in proposal.links {
    invariant @grew_from(old self) and every pair in pairs { @scales.may_part(pair) }

    pairs.append(@lookalikes_in(link.anchors, grouping))
  }

  var is_approved = true
  for pair in pairs {
    invariant @grew_from(old self) and @oversees(grouping)

    // A pair that was found too late can come up again, and objecting again would change nothing.
    if not @found.add(pair) { continue }
    is_approved = false
    if not grouping.try_keep_apart(pair) { @was_too_late = true }
  }

  is_approved
}

// Returns the lookalikes that one link would put in a group.
fn Referee.lookalikes_in(edit self, anchors: [Anchor], grouping: Grouping) -> List<Pair> {
  proved require @is_about(grouping) and anchors.size > 0 and grouping.can_unite(anchors)

  claim identical(self, Referee { ..old self, companions: @companions })
  claim every pair in result { @scales.may_part(pair) }

  stem = pieces_of(@scales.text(anchors[0].word), anchors[0].stem).stem
  needed_bits = @scales.bits_to_outweigh(stem)
  var forms = List<(CommonForm, Size)>()
  for anchor in anchors { forms.append(@group_forms(anchor, needed_bits, grouping)) }

  suspects = @suspects_among(forms, needed_bits)
  if suspects.is_empty() { return suspects }

  thirds = @third_forms(stem, anchors[0].word, needed_bits)
  suspects.filter(pair => {
    not are_cleared(
      @companions_of(pair.first, stem, thirds),
      @companions_of(pair.second, stem, thirds),
    )
  })
}

// Returns the common forms in an anchor's group, each with the number of that group.
fn Referee.group_forms(
  self,
  anchor: Anchor,
  needed_bits: F64,
  grouping: Grouping,
) -> List<(CommonForm, Size)> {
  proved require @is_about(grouping) and grouping.can_narrow(anchor)

  claim every (form, _) in result { @scales.can_weigh(form) }

  group = grouping.partition.group_of[anchor.word]
  grouping.partition.members[group].filter_map(word => {
    presence = try @scales.presence(word, needed_bits)
    pieces = pieces_of(@scales.text(word), grouping.narrowed_stem(word, anchor))
    (CommonForm { word, pieces, presence }, group)
  })
}

// Two forms of one group were judged when it was made, so only those of different groups are now.
fn Referee.suspects_among(self, forms: [(CommonForm, Size)], needed_bits: F64) -> List<Pair> {
  proved require every (form, _) in forms { @scales.can_weigh(form) }

  claim every pair in result {
    @scales.may_part(pair)
      and @scales.presences.has(pair.first)
      and @scales.presences.has(pair.second)
  }

  var suspects = List<Pair>()
  for (first, group) in forms {
    for (second, other_group) in forms {
      if first.word >= second.word or group == other_group { continue }
      if @close.has_judged(first, second, @scales) { continue }

      bits = weigh_meetings(first.presence, second.presence, @scales.document_count)
      if @scales.are_suspects(first, second, bits, needed_bits) {
        suspects.push(pair_of(first, second))
      }
    }
  }

  suspects
}

// Returns the common words that any number of changes of affix lead to from `start`, without
// cutting into the stem. As with a close pair, it doesn't matter whether a pattern ever links them.
fn Referee.third_forms(self, stem: Str, start: Size, needed_bits: F64) -> List<Size> {
  claim every word in result { @scales.presences.has(word) }

  var words = Set.of([start]), visited = Set<Size>()
  for at in 0..@scales.vocabulary.words.size {
    if at >= words.size { break }
    for reading in @readings_of(words.key_at(at)) {
      candidate = @scales.space.candidates.stems[reading.stem]
      if candidate.text.contains(stem) and visited.add(reading.stem) {
        for form in candidate.forms { words.add(form.word) }
      }
    }
  }

  words.keys().filter(word => @scales.presence(word, needed_bits) is not none).sorted()
}

fn Referee.readings_of(self, word: Size) -> [Form] { @readings.get(word) else [] }

// Only a suspect's companions are looked for, since most links have no suspects.
fn Referee.companions_of(edit self, word: Size, stem: Str, thirds: [Size]) -> List<Size> {
  proved require @scales.presences.has(word)
    and every third in thirds { @scales.presences.has(third) }

  claim identical(self, Referee { ..old self, companions: @companions })

  key = (Text(stem), word)
  if @companions.get(key) is some(known) { return known }

  presence = @scales.presences[word]
  companions = thirds.filter(third => {
    third != word
      and are_companions(weigh_meetings(presence, @scales.presences[third], @scales.document_count))
  })

  @companions[key] = companions
  companions
}
