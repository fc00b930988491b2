// Finds words that look related, but that the documents show are not.
//
// Forms of one word tend to turn up in the same documents. So two words are lookalikes if they meet
// no more often than chance would have it, in enough documents to outweigh their common stem,
// and no other common form of that stem goes with both.

must only panic explicitly

part referee

import ./bits { Spelling }
import ./candidates { Candidates, Form, StemCandidate }
import ./cuts { Pieces, pieces_of }
import ./documents { Occurrences, full_room }
import ./grouping { Anchor, Grouping }
import ./proposals { Evidence, Proposal, can_all_be_made, starts_alike }
import ./ties { Ties }
import ./vocabulary { Vocabulary }

// A word is expected to bring a true relative into this share of the full documents that wouldn't
// have had the relative by chance. This number fits real manuals and messages.
const full_attraction = 0.25

// How much the documents have to outweigh a stem by. Two bits are odds of four to one.
const margin_bits = 2.0

// Returns the lookalikes among the words that are one affix from a stem, in sorted order. A
// `Referee` finds the others.
pub fn close_lookalikes(
  occurrences: Occurrences,
  vocabulary: Vocabulary,
  evidence: Evidence,
) -> List<(Text, Text)> {
  proved require identical(evidence.candidates.words, vocabulary.words)

  claim every (first, second) in result { first != second }

  var pairs = Set<(Text, Text)>()
  for stem in evidence.candidates.stems {
    invariant every (a, b) in pairs { a != b }

    needed_bits = bits_to_outweigh(stem.text, evidence.spelling)
    witnesses = witnesses_of(occurrences, stem, needed_bits, vocabulary, evidence.candidates)
    for (first, second) in strangers(witnesses, needed_bits, occurrences.rooms.size) {
      pairs.add(if first < second { (first, second) } else { (second, first) })
    }
  }

  pairs.keys().sorted()
}

// Returns how much evidence it takes to split two words that have this stem.
fn bits_to_outweigh(stem: Str, spelling: Spelling) -> F64 {
  max(spelling.stem_bits(stem), 0.0) + margin_bits
}

// The documents that a word is in, and its mean attraction in them.
data Presence { documents: [Size], attraction: F64 }

// Most words are in too few documents to count against even a word that they never meet.
fn is_common(documents: [Size], needed_bits: F64) -> Bool {
  F64(documents.size) * miss_bits(full_attraction) > needed_bits
}

// Returns none unless the word is common.
fn presence_of(occurrences: Occurrences, word: Str, needed_bits: F64) -> Presence? {
  from occurrences

  documents = try occurrences.documents_of.get(word)
  if not is_common(documents, needed_bits) { return none }

  // These are whole numbers, so their sum doesn't depend on the order of the documents.
  mean_room = documents.sum(document => F64(occurrences.rooms[document])) / F64(documents.size)
  Presence { documents, attraction: full_attraction * mean_room / F64(full_room) }
}

// A form of a stem, with the first letter of its affix.
data Witness { word: Str, letter: Char?, presence: Presence }

spec fn has_one_letter_each(witnesses: [Witness]) -> Bool {
  every first in witnesses {
    every second in witnesses { first.word != second.word or first.letter == second.letter }
  }
}

spec fn differ(witnesses: [Witness], first: Int, second: Int) -> Bool {
  0 <= first < second < witnesses.size and witnesses[first].letter != witnesses[second].letter
}

// Returns the stem's common forms.
fn witnesses_of(
  occurrences: Occurrences,
  stem: StemCandidate,
  needed_bits: F64,
  vocabulary: Vocabulary,
  candidates: Candidates,
) -> List<Witness> {
  proved require identical(candidates.words, vocabulary.words)
  proved require every form in stem.forms {
    candidates.is_real(form) and form.stem == stem.forms[0].stem
  }

  claim has_one_letter_each(result)

  prove every first in stem.forms {
    every second in stem.forms {
      if vocabulary.words.key_at(first.word) == vocabulary.words.key_at(second.word) {
        candidates.affixes[first.affix].affix == candidates.affixes[second.affix].affix
      }
    }
  }

  stem.forms.filter_map(form => {
    word = vocabulary.words.key_at(form.word)
    presence = try presence_of(occurrences, word, needed_bits)
    Witness { word, letter: candidates.affixes[form.affix].affix.inner_letter(), presence }
  })
}

// Returns the pairs of one stem's forms that have more than `needed_bits` against them, and no
// go-between. Each pair is weighed only once, since a stem can have hundreds of forms.
fn strangers(witnesses: [Witness], needed_bits: F64, document_count: Size) -> List<(Str, Str)> {
  claim if has_one_letter_each(witnesses) {
    every (first, second) in result { first != second }
  }

  // For each form, the positions of those that it goes with, in order.
  var companions = List.filled(witnesses.size, List<Size>())
  var suspects = List<(Size, Size)>()
  for at, first in witnesses {
    invariant companions.size == witnesses.size
      and every (a, b) in suspects { differ(witnesses, a, b) }

    for other in at + 1..witnesses.size {
      second = witnesses[other]
      bits = weigh_meetings(first.presence, second.presence, document_count)
      if bits < -margin_bits {
        companions[at].push(other)
        companions[other].push(at)
      }

      // Words whose affixes start alike are judged at their longer stem.
      if bits > needed_bits and first.letter != second.letter { suspects.push((at, other)) }
    }
  }

  // Two forms can be used in different ways, and still both go with a third.
  suspects.retain(((first, second)) => count_shared(companions[first], companions[second]) == 0)
  suspects.map(((first, second)) => (witnesses[first].word, witnesses[second].word))
}

// Returns the evidence against two words being related: the base-2 logarithm of how much likelier
// their meetings are by chance than by attraction. It's negative if attraction is likelier.
fn weigh_meetings(first: Presence, second: Presence, document_count: Size) -> F64 {
  (rarer, commoner) = if first.documents.size <= second.documents.size {
    (first, second)
  } else {
    (second, first)
  }

  meetings = count_shared(rarer.documents, commoner.documents)
  misses = rarer.documents.size - meetings

  // The extra document keeps the chance below 1.
  chance = F64(commoner.documents.size) / F64(document_count + 1)
  meeting_bits = ((chance + (1.0 - chance) * rarer.attraction) / chance).log2()
  bits = F64(misses) * miss_bits(rarer.attraction) - F64(meetings) * meeting_bits

  // Even a weak attraction is no evidence against them.
  if F64(meetings) > chance * F64(rarer.documents.size) { min(bits, 0.0) } else { bits }
}

// Returns the evidence from each document that has the rarer of two words, and not the other.
fn miss_bits(attraction: F64) -> F64 { -(1.0 - attraction).log2() }

// Counts the numbers that are in both of two sorted lists.
fn count_shared(first: [Size], second: [Size]) -> Int {
  var shared = 0, at = 0
  for document in first {
    while at < second.size and second[at] < document { at += 1 }
    if second.get(at) == document { shared += 1 }
  }

  shared
}
