// Weighs two forms that are several affixes apart, when a pattern is about to put them in one
// group.
//
// This can't be done before the search, since some chain of possible affixes links most words that
// start alike. To do it afterward would take a new search for each round of lookalikes.

part of lookalikes

pub type Referee {
  pub readonly vocabulary: read Vocabulary,
  evidence: read Evidence,
  pub readonly ties: read Ties,
  document_count: Size,
  // This has each word that would be common for even the shortest stem.
  presences: Map<Size, Presence>,
  // For each word, the ways to read it as a stem with one affix.
  readings: Map<Size, List<Form>>,
  // For a stem and one of its forms, the other forms that it goes with, in order. Several links
  // usually ask for these.
  companions: Map<(Text, Size), List<Size>> = Map(),
  // The lookalikes that have been found so far. The smaller word of each pair is first.
  pub readonly found: Set<(Size, Size)> = Set(),
}
  claim identical(@evidence.candidates.words, @vocabulary.words)
  claim every _, forms in @readings {
    every form in forms { @evidence.candidates.is_real(form) }
  }
  claim every pair in @found { @may_part(pair) }

spec fn Referee.may_part(self, pair: (Size, Size)) -> Bool {
  pair.0 < @vocabulary.words.size
    and pair.1 < @vocabulary.words.size
    and not @ties.are_joined(@vocabulary.words.key_at(pair.0), @vocabulary.words.key_at(pair.1))
}

spec fn Referee.can_weigh(self, word: Size) -> Bool {
  word < @vocabulary.words.size and @presences.has(word)
}

pub spec fn Referee.is_about(self, grouping: Grouping) -> Bool {
  identical(@vocabulary.words, grouping.words)
}

// Whether the input is the same as before, and either more pairs have been found or the same ones.
pub spec fn Referee.grew_from(self, before: Referee) -> Bool {
  identical(@vocabulary, before.vocabulary)
    and identical(@ties, before.ties)
    and (@found.size > before.found.size or identical(@found, before.found))
}

// A common word of one of a link's groups, cut around the stem that the link would give it.
data Member { word: Size, group: Size, pieces: Pieces, presence: Presence }

pub fn Referee.new(
  occurrences: Occurrences,
  vocabulary: Vocabulary,
  evidence: Evidence,
  ties: Ties,
) -> Referee {
  proved require identical(evidence.candidates.words, vocabulary.words)

  claim identical(result.vocabulary, vocabulary) and identical(result.ties, ties)

  var presences = Map<Size, Presence>(), readings = Map<Size, List<Form>>()
  for word, _ in occurrences.documents_of {
    presence = presence_of(occurrences, word, margin_bits) else continue
    if vocabulary.words.position(word) is some(at) { presences[at] = presence }
  }

  if not presences.is_empty() {
    for stem in evidence.candidates.stems {
      for form in stem.forms { readings.get_or_insert(form.word, []).push(form) }
    }
  }

  Referee {
    vocabulary,
    evidence,
    ties,
    document_count: occurrences.rooms.size,
    presences,
    readings,
  }
}

pub fn Referee.lookalikes(self) -> List<(Text, Text)> {
  claim result.size == @found.size and every at, (first, second) in result {
    @vocabulary.words.position(first) == @found.key_at(at).0
      and @vocabulary.words.position(second) == @found.key_at(at).1
      and not @ties.are_joined(first, second)
  }

  @found.map(((first, second)) => (Text(@text(first)), Text(@text(second))))
}

// Whether each pair that was found is in two families.
pub fn Referee.is_obeyed(self, grouping: Grouping) -> Bool {
  proved require @is_about(grouping)

  claim result == every at in 0..@found.size {
    grouping.family(@found.key_at(at).0) != grouping.family(@found.key_at(at).1)
  }

  @found.all(
    ((first, second)) => grouping.kinship.family_of(first) != grouping.kinship.family_of(second)
  )
}

fn Referee.text(self, word: Size) -> Str {
  proved require word < @vocabulary.words.size

  @vocabulary.words.key_at(word)
}

fn Referee.readings_of(self, word: Size) -> [Form] { @readings.get(word) else [] }

// Finds the lookalikes that a proposal would put in one group, and has the grouping keep them
// apart. If any are new, the proposal has to be made again.
pub fn Referee.weigh(edit self, proposal: Proposal, edit grouping: Grouping) {
  proved require @is_about(grouping) and can_all_be_made(proposal.links, grouping)

  claim @grew_from(old self) and grouping.is_stricter_than(old grouping)
  claim @found.size > old @found.size or identical(grouping, old grouping)

  if @presences.is_empty() { return }

  var pairs = List<(Size, Size)>()
  for _, link in proposal.links {
    invariant @grew_from(old self) and every pair in pairs { @may_part(pair) }

    pairs.append(@lookalikes_in(link.anchors, grouping))
  }

  for (first, second) in pairs {
    if @found.add((first, second)) { grouping.keep_apart(first, second) }
  }
}

fn Referee.lookalikes_in(edit self, anchors: [Anchor], grouping: Grouping) -> List<(Size, Size)> {
  proved require @is_about(grouping) and anchors.size > 0 and grouping.can_unite(anchors)

  claim identical(self, Referee { ..old self, companions: @companions })
  claim every pair in result { @may_part(pair) }

  stem = pieces_of(@text(anchors[0].word), anchors[0].stem).stem
  needed_bits = bits_to_outweigh(stem, @evidence.spelling)
  var members = List<Member>()
  for anchor in anchors { members.append(@members(anchor, needed_bits, grouping)) }

  suspects = @suspects(members)
  if suspects.is_empty() { return suspects }

  // Two forms can be used in different ways, and still both go with a third.
  forms = @common_forms(stem, anchors[0].word, needed_bits)
  suspects.filter(((first, second)) => {
    count_shared(@companions_of(first, stem, forms), @companions_of(second, stem, forms)) == 0
  })
}

fn Referee.members(self, anchor: Anchor, needed_bits: F64, grouping: Grouping) -> List<Member> {
  proved require @is_about(grouping) and grouping.can_narrow(anchor)

  claim every member in result { @can_weigh(member.word) }

  group = grouping.partition.group_of[anchor.word]
  grouping.partition.members[group].filter_map(word => {
    presence = try @presence(word, needed_bits)
    pieces = pieces_of(@text(word), grouping.narrowed_stem(word, anchor))
    Member { word, group, pieces, presence }
  })
}

// Returns none unless the word is common.
fn Referee.presence(self, word: Size, needed_bits: F64) -> Presence? {
  presence = try @presences.get(word)
  if is_common(presence.documents, needed_bits) { presence } else { none }
}

fn Referee.suspects(self, members: [Member]) -> List<(Size, Size)> {
  proved require every member in members { @can_weigh(member.word) }

  claim every pair in result {
    @may_part(pair) and @can_weigh(pair.0) and @can_weigh(pair.1)
  }

  var pairs = List<(Size, Size)>()
  for first in members {
    for second in members {
      if first.word < second.word and @is_suspect(first, second) {
        pairs.push((first.word, second.word))
      }
    }
  }

  pairs
}

// Whether two words have yet to be judged, and the documents outweigh all the letters they share.
fn Referee.is_suspect(self, first: Member, second: Member) -> Bool {
  proved require max(first.word, second.word) < @vocabulary.words.size

  claim if result { @may_part((first.word, second.word)) }

  if first.group == second.group or @are_close(first, second) { return false }

  bits = weigh_meetings(first.presence, second.presence, @document_count)
  bits > margin_bits
    and bits > bits_to_outweigh(longest_stem(first.pieces, second.pieces), @evidence.spelling)
    and not @ties.are_joined(@text(first.word), @text(second.word))
}

// Returns two words' stem, with the letters around it that they also have in common.
fn longest_stem(first: Pieces, second: Pieces) -> Text {
  before = first.prefix.common_suffix(second.prefix)
  "{before}{first.stem}{first.suffix.common_prefix(second.suffix)}"
}

// Whether `close_lookalikes` has judged two words, as this stem or a longer one with one
// affix each.
fn Referee.are_close(self, first: Member, second: Member) -> Bool {
  others = @readings_of(second.word)
  for form in @readings_of(first.word) {
    for other in others {
      if form.stem == other.stem
          and not starts_alike(form.affix, other.affix, @evidence)
          and @evidence.candidates.stems[form.stem].text.contains(first.pieces.stem) {
        return true
      }
    }
  }

  false
}

// Returns the common words that any number of changes of affix lead to from `start`, without
// cutting into the stem. As with a close pair, it doesn't matter whether a pattern ever links them.
fn Referee.common_forms(self, stem: Str, start: Size, needed_bits: F64) -> List<Size> {
  claim every word in result { @presences.has(word) }

  var words = Set.of([start]), visited = Set<Size>()
  for at in 0..@vocabulary.words.size {
    if at >= words.size { break }
    for reading in @readings_of(words.key_at(at)) {
      candidate = @evidence.candidates.stems[reading.stem]
      if candidate.text.contains(stem) and visited.add(reading.stem) {
        for form in candidate.forms { words.add(form.word) }
      }
    }
  }

  words.keys().filter(word => @presence(word, needed_bits) is not none).sorted()
}

fn Referee.companions_of(edit self, word: Size, stem: Str, forms: [Size]) -> List<Size> {
  proved require @presences.has(word) and every form in forms { @presences.has(form) }

  claim identical(self, Referee { ..old self, companions: @companions })

  key = (Text(stem), word)
  if @companions.get(key) is some(known) { return known }

  presence = @presences[word]
  companions = forms.filter(other => {
    other != word and weigh_meetings(presence, @presences[other], @document_count) < -margin_bits
  })

  @companions[key] = companions
  companions
}
