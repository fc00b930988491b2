// Finds words that look related, but that the documents show are not.
//
// Forms of one word tend to turn up in the same documents. So two common forms of a stem are
// suspects if they meet no more often than chance would have it, in enough documents to outweigh
// all the letters that they share, and the caller didn't join them. Suspects are lookalikes unless
// a third common form of the stem goes with both.
//
// That rule is in this file. Two passes apply it, and they differ only in what they apply it to:
//
//                close_forms.stet             referee.stet
//   When         once, before the search      each time that a pattern is about to link words
//   Stems        every candidate              those of the pattern's links
//   Pairs        one affix from the stem      any others that a link would put in one group
//   Third forms  one affix from the stem      any number of affixes from the stem

must only panic explicitly

part close_forms, referee

import ./candidates { Form }
import ./cuts { Pieces, pieces_of }
import ./documents { Occurrences, full_room }
import ./grouping { Anchor, Grouping }
import ./kinship { Pair }
import ./proposals { SearchSpace, Proposal, can_all_be_made }
import ./ties { Ties }
import ./vocabulary { Vocabulary }

// A word is expected to bring a true relative into this share of the full documents that wouldn't
// have had the relative by chance. This number fits real manuals and messages.
const full_attraction = 0.25

// How much the documents have to outweigh a stem by. Two bits are odds of four to one.
const evidence_margin_bits = 2.0

// All that both passes need in order to weigh two words.
pub type Scales {
  pub readonly vocabulary: read Vocabulary,
  space: read SearchSpace,
  pub readonly ties: read Ties,
  document_count: Size,
  // This has each word that would be common for even the shortest stem.
  presences: Map<Size, Presence>,
}
  claim identical(@space.candidates.words, @vocabulary.words)

// The documents that a word is in, and its mean attraction in them.
data Presence { documents: [Size], attraction: F64 }

// A word that's common enough to be weighed for a stem, cut around that stem.
data CommonForm { word: Size, pieces: Pieces, presence: Presence }

// Whether a pair is of two words of the vocabulary that don't count as joined.
spec fn Scales.may_part(self, pair: Pair) -> Bool {
  words = @vocabulary.words
  pair.first < words.size
    and pair.second < words.size
    and not @ties.are_joined(words.key_at(pair.first), words.key_at(pair.second))
}

spec fn Scales.can_weigh(self, form: CommonForm) -> Bool {
  form.word < @vocabulary.words.size and @presences.has(form.word)
}

pub fn Scales.new(
  occurrences: Occurrences,
  vocabulary: Vocabulary,
  space: SearchSpace,
  ties: Ties,
) -> Scales {
  proved require identical(space.candidates.words, vocabulary.words)

  claim identical(result.vocabulary, vocabulary) and identical(result.ties, ties)

  var presences = Map<Size, Presence>()
  for text, documents in occurrences.documents_of {
    if not is_common(documents, evidence_margin_bits) { continue }
    word = vocabulary.words.position(text) else continue

    // These are whole numbers, so their sum doesn't depend on the order of the documents.
    mean_room = documents.sum(document => F64(occurrences.rooms[document])) / F64(documents.size)
    presences[word] = Presence {
      documents,
      attraction: full_attraction * mean_room / F64(full_room),
    }
  }

  Scales { vocabulary, space, ties, document_count: occurrences.rooms.size, presences }
}

fn Scales.text(self, word: Size) -> Str {
  proved require word < @vocabulary.words.size

  @vocabulary.words.key_at(word)
}

fn Scales.texts_of(self, pairs: Set<Pair>) -> List<(Text, Text)> {
  proved require every pair in pairs { @may_part(pair) }

  claim result.size == pairs.size and every at, (first, second) in result {
    @vocabulary.words.position(first) == pairs.key_at(at).first
      and @vocabulary.words.position(second) == pairs.key_at(at).second
      and not @ties.are_joined(first, second)
  }

  pairs.map(pair => (Text(@text(pair.first)), Text(@text(pair.second))))
}

// Returns how much evidence it takes to split two words that have this stem.
fn Scales.bits_to_outweigh(self, stem: Str) -> F64 {
  max(@space.spelling.stem_bits(stem), 0.0) + evidence_margin_bits
}

// Most words are in too few documents to count against even a word that they never meet.
fn is_common(documents: [Size], needed_bits: F64) -> Bool {
  F64(documents.size) * miss_bits(full_attraction) > needed_bits
}

// Returns none unless the word is common for a stem that takes `needed_bits` to outweigh.
fn Scales.presence(self, word: Size, needed_bits: F64) -> Presence? {
  presence = try @presences.get(word)
  if is_common(presence.documents, needed_bits) { presence } else { none }
}

// Whether two forms are lookalikes unless a third clears them, given the bits against them and
// those that their stem needs. If their affixes start alike, they have a longer stem to outweigh.
fn Scales.are_suspects(
  self,
  first: CommonForm,
  second: CommonForm,
  bits: F64,
  needed_bits: F64,
) -> Bool {
  proved require @can_weigh(first) and @can_weigh(second)

  claim if result { @may_part(pair_of(first, second)) }

  bits > needed_bits
    and (longer_stem(first.pieces, second.pieces) is not some(stem)
      or bits > @bits_to_outweigh(stem))
    and not @ties.are_joined(@text(first.word), @text(second.word))
}

// Returns two forms' stem with the letters around it that they also share, if there are any.
fn longer_stem(first: Pieces, second: Pieces) -> Text? {
  before = first.prefix.common_suffix(second.prefix)
  after = first.suffix.common_prefix(second.suffix)
  if before.is_empty() and after.is_empty() { none } else { "{before}{first.stem}{after}" }
}

// Whether one form goes with another, given the bits against them.
fn are_companions(bits: F64) -> Bool { bits < -evidence_margin_bits }

// Two forms can be used in different ways, and still both go with a third. These are the sorted
// numbers of the forms that each goes with.
fn are_cleared(companions: [Size], other_companions: [Size]) -> Bool {
  count_shared(companions, other_companions) > 0
}

// The vocabulary is sorted, so this puts a pair in the order of its spelling.
fn pair_of(first: CommonForm, second: CommonForm) -> Pair {
  Pair { first: min(first.word, second.word), second: max(first.word, second.word) }
}

// Returns the evidence against two words being related: the base-2 logarithm of how much likelier
// their meetings are by chance than by attraction. It's negative if attraction is likelier.
fn weigh_meetings(first: Presence, second: Presence, document_count: Size) -> F64 {
  (rarer, commoner) = if first.documents.size <= second.documents.size {
    (first, second)
  } else {
    (second, first)
  }

  meetings = count_shared(rarer.documents, commoner.documents)
  misses = rarer.documents.size - meetings

  // The extra document keeps the chance below 1.
  chance = F64(commoner.documents.size) / F64(document_count + 1)
  meeting_bits = ((chance + (1.0 - chance) * rarer.attraction) / chance).log2()
  bits = F64(misses) * miss_bits(rarer.attraction) - F64(meetings) * meeting_bits

  // Even a weak attraction is no evidence against them.
  if F64(meetings) > chance * F64(rarer.documents.size) { min(bits, 0.0) } else { bits }
}

// Returns the evidence from each document that has the rarer of two words, and not the other.
fn miss_bits(attraction: F64) -> F64 { -(1.0 - attraction).log2() }

// Counts the numbers that are in both of two sorted lists.
fn count_shared(first: [Size], second: [Size]) -> Int {
  var shared = 0, at = 0
  for document in first {
    while at < second.size and second[at] < document { at += 1 }
    if second.get(at) == document { shared += 1 }
  }

  shared
}
