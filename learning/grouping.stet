// The families that have been found so far, and the stem of each.

import ./cuts { Span }
import ./partition { Partition }
import ./vocabulary { Vocabulary }

// For each word, `stems` says where in it the stem of its family is.
pub type Grouping { pub readonly partition: Partition, pub readonly stems: List<Span> }

// A word, and where in it a family's new stem is.
pub data Anchor { word: Size, stem: Span }

// Each word starts as a family of its own, and is its own stem.
pub fn Grouping.new(vocabulary: Vocabulary, take partition: Partition) -> Grouping {
  stems = vocabulary.words.map(word => Span { start: 0, end: word.size })
  Grouping { partition, stems }
}

// Makes one family of the anchors' families. Each anchor's stem has to be the same text, and to lie
// inside the stem that its word has now, so that the word's relatives all contain it too.
pub fn Grouping.unite(edit self, anchors: [Anchor]) {
  claim @partition.apart == old @partition.apart
  claim @partition.group_of.size == old @partition.group_of.size

  for anchor in anchors {
    group = @partition.group_of[anchor.word]
    shift = anchor.stem.start - @stems[anchor.word].start
    for word in @partition.members[group] {
      start = @stems[word].start + shift
      @stems[word] = Span { start, end: start + anchor.stem.end - anchor.stem.start }
    }

    into = @partition.group_of[anchors[0].word]
    if group != into { @partition.merge(group, into) }
  }
}
