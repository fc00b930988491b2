// The families that have been found so far, and the groups in them that share a stem.

must only panic explicitly

import ./chains { are_on_one_side }
import ./cuts { Span, between, fits, part_of_same_stem }
import ./kinship { Kinship, Pair }
import ./partition { Partition }
import ./vocabulary { Vocabulary, text_at }

// A group is the words that patterns have linked. A family is one group, or several that were
// joined.
pub type Grouping {
  pub readonly partition: Partition,
  pub readonly kinship: Kinship,
  // Without joins, each family is just one group.
  pub readonly has_joins: Bool,
  // For each word, this says where in it the stem of its group is.
  pub readonly stems: List<Span>,
  pub readonly words: ProofOnly<Set<Text>>,
  // For each word, whether it had relatives before there were any patterns.
  pub readonly was_joined: ProofOnly<List<Bool>>,
}
  claim @stems.size == @words.size and @partition.group_of.size == @words.size
  claim @kinship.word_count() == @words.size
  claim every word, stem in @stems { stem.fits(@word_at(word)) }

  // The words of a group have the same stem, and are in the same family.
  claim every a in 0..@stems.size {
    every b in 0..@stems.size {
      if @group(a) == @group(b) { @stem_of(a) == @stem_of(b) and @family(a) == @family(b) }
    }
  }

  // Only a joined word puts several groups in a family.
  claim @was_joined.size == @words.size and (@has_joins or not @was_joined.has(true))
  claim every a in 0..@stems.size {
    every b in 0..@stems.size {
      if @family(a) == @family(b) and @group(a) != @group(b) {
        any word in 0..@stems.size { @was_joined[word] and @family(word) == @family(a) }
      }
    }
  }

// A word, and where in it a group's new stem is.
pub data Anchor { word: Size, stem: Span }

pub spec fn Grouping.word_at(self, word: Int) -> [u8] { text_at(@words, word) }

pub spec fn Grouping.group(self, word: Int) -> Int { @partition.group_of.get(word) else -1 }

pub spec fn Grouping.family(self, word: Int) -> Int { @kinship.family(word) }

pub spec fn Grouping.stem_of(self, word: Int) -> [u8] {
  stem = @stems.get(word) else return []
  stem.of(@word_at(word))
}

// Whether an anchor's stem lies inside the stem that its word has now, so that the word's whole
// group contains it too.
pub spec fn Grouping.can_narrow(self, anchor: Anchor) -> Bool {
  anchor.word < @stems.size
    and anchor.stem.fits(@word_at(anchor.word))
    and @stems[anchor.word].start <= anchor.stem.start
    and anchor.stem.end <= @stems[anchor.word].end
}

pub spec fn Grouping.text_of(self, anchor: Anchor) -> [u8] { anchor.stem.of(@word_at(anchor.word)) }

// Whether the anchors have the same stem, and are in different groups.
pub spec fn Grouping.can_unite(self, anchors: [Anchor]) -> Bool {
  (every anchor in anchors {
    @can_narrow(anchor) and @text_of(anchor) == @text_of(anchors[0])
  })
    and every i, anchor in anchors {
      every j in 0..i { @group(anchor.word) != @group(anchors[j].word) }
    }
}

// Whether two words are in different groups, and their families don't have to stay apart.
pub spec fn Grouping.may_link(self, word: Int, other: Int) -> Bool {
  @group(word) != @group(other) and @kinship.may_merge(@family(word), @family(other))
}

pub spec fn Grouping.is_related_to(self, word: Int, anchors: [Anchor]) -> Bool {
  any anchor in anchors { @family(anchor.word) == @family(word) }
}

// Whether no two of the anchors' families have to stay apart.
pub spec fn Grouping.may_unite(self, anchors: [Anchor]) -> Bool {
  every a in anchors {
    every b in anchors { @kinship.may_merge(@family(a.word), @family(b.word)) }
  }
}

pub spec fn Grouping.has_anchor(self, group: Int, anchors: [Anchor]) -> Bool {
  any anchor in anchors { @group(anchor.word) == group }
}

// Whether two texts are words of one group.
pub spec fn Grouping.relates(self, first: [u8], second: [u8]) -> Bool {
  any a in 0..@stems.size {
    any b in 0..@stems.size {
      @word_at(a) == first and @word_at(b) == second and @group(a) == @group(b)
    }
  }
}

// Whether no family crosses a boundary.
pub spec fn Grouping.respects(self, boundary: [Text]) -> Bool {
  every a in 0..@stems.size {
    every b in 0..@stems.size {
      if @family(a) == @family(b) { are_on_one_side(@word_at(a), @word_at(b), boundary) }
    }
  }
}

pub spec fn Grouping.has_on_one_side(self, anchors: [Anchor], boundary: [Text]) -> Bool {
  every a in anchors {
    every b in anchors {
      are_on_one_side(@word_at(a.word), @word_at(b.word), boundary)
    }
  }
}

// Whether this could be a later state of the same grouping: no word has left a relative, and no
// pair that had to stay apart has been let off.
pub spec fn Grouping.grew_from(self, before: Grouping) -> Bool {
  identical(@words, before.words)
    and @has_joins == before.has_joins
    and @was_joined == before.was_joined
    and @kinship.grew_from(before.kinship)
    and (every pair in before.kinship.apart { @kinship.apart.has(pair) })
    and every a in 0..@stems.size {
      every b in 0..@stems.size {
        if before.group(a) == before.group(b) { @group(a) == @group(b) }
      }
    }
}

// Whether every word is in just the group and the family that it was in before.
pub spec fn Grouping.has_moved_no_word(self, before: Grouping) -> Bool {
  identical(@partition, before.partition)
    and identical(@kinship.partition, before.kinship.partition)
}

pub spec fn Grouping.has_united(self, anchors: [Anchor]) -> Bool {
  every anchor in anchors {
    anchor.word < @stems.size and @group(anchor.word) == @group(anchors[0].word)
  }
}

// Whether the anchors' groups are just as they were before.
pub spec fn Grouping.leaves_alone(self, before: Grouping, anchors: [Anchor]) -> Bool {
  every anchor in anchors {
    @stems.get(anchor.word) == before.stems.get(anchor.word)
      and @group(anchor.word) == before.group(anchor.word)
      and every word in 0..@stems.size {
        (@group(word) == @group(anchor.word)) == (before.group(word) == @group(anchor.word))
      }
  }
}

// Each word starts as a group of its own, and is its own stem.
pub fn Grouping.new(vocabulary: Vocabulary, take kinship: Kinship) -> Grouping {
  proved require kinship.word_count() == vocabulary.words.size

  claim identical(result.words, vocabulary.words) and identical(result.kinship, old kinship)
  claim every word, was_joined in result.was_joined {
    if was_joined {
      any other in 0..vocabulary.words.size {
        other != word and result.family(other) == result.family(word)
      }
    }
  }

  stems = vocabulary.words.map(word => Span { start: 0, end: word.size })
  has_joins = kinship.partition.members.any(words => words.size > 1)
  Grouping {
    partition: Partition(stems.size),
    kinship,
    has_joins,
    stems,
    words: proof_only(vocabulary.words),
    was_joined: proof_only(
      kinship.partition.group_of.map(family => kinship.partition.members[family].size > 1)
    ),
  }
}

// Keeps two words' families apart from now on, and returns true. If they're one family already, it
// returns false instead.
pub fn Grouping.try_keep_apart(edit self, pair: Pair) -> Bool {
  proved require pair.first < @stems.size and pair.second < @stems.size

  claim @grew_from(old self) and @has_moved_no_word(old self)
  claim result == (@family(pair.first) != @family(pair.second))
  claim if result { @kinship.apart.has(pair) } else { identical(self, old self) }

  if @kinship.family_of(pair.first) == @kinship.family_of(pair.second) { return false }
  @kinship.keep_apart(pair)
  true
}

// Returns where the anchor's stem is in another word of its group.
pub fn Grouping.narrowed_stem(self, word: Size, anchor: Anchor) -> Span {
  proved require @can_narrow(anchor) and word < @stems.size and @group(word) == @group(anchor.word)

  claim result.fits(@word_at(word))

  shift = @stems[word].start - @stems[anchor.word].start
  Span { start: anchor.stem.start + shift, end: anchor.stem.end + shift }
}

// Makes one group of the anchors' groups, and one family of their families.
pub fn Grouping.unite(edit self, anchors: [Anchor]) {
  proved require anchors.size > 0 and @can_unite(anchors) and @may_unite(anchors)

  claim @grew_from(old self) and @has_united(anchors) and @kinship.apart == old @kinship.apart
  claim every a in 0..@stems.size {
    every b in 0..@stems.size {
      if @family(a) == @family(b) {
        (old self).family(a) == (old self).family(b)
          or (old self).is_related_to(a, anchors) and (old self).is_related_to(b, anchors)
      }
    }
  }

  claim @partition.group_count() == (old @partition).group_count() - (anchors.size - 1)
  claim every word in 0..@stems.size {
    if (old self).has_anchor((old self).group(word), anchors) {
      @group(word) == (old self).group(anchors[0].word)
    } else {
      @group(word) == (old self).group(word) and @stems[word] == (old @stems)[word]
    }
  }

  into = @partition.group_of[anchors[0].word]
  @narrow(anchors[0])
  for at in 1..anchors.size {
    invariant @partition.group_count() == (old @partition).group_count() - (at - 1)
    invariant @grew_from(old self) and @kinship.apart == old @kinship.apart and @may_unite(anchors)
    invariant every a in 0..@stems.size {
      every b in 0..@stems.size {
        if @family(a) == @family(b) {
          (old self).family(a) == (old self).family(b)
            or (old self).is_related_to(a, anchors) and (old self).is_related_to(b, anchors)
        }
      }
    }

    invariant @group(anchors[0].word) == into
      and @stem_of(anchors[0].word) == (old self).text_of(anchors[0])
    invariant every word in 0..@stems.size {
      if any i in 0..at { (old self).group(anchors[i].word) == (old self).group(word) } {
        @group(word) == into
      } else {
        @group(word) == (old self).group(word) and @stems[word] == (old @stems)[word]
      }
    }

    anchor = anchors[at]
    prove @group(anchor.word) == (old self).group(anchor.word)
      and @stems[anchor.word] == (old @stems)[anchor.word]
    @narrow(anchor)
    @move_group(anchor.word, anchors[0].word)
  }
}

// Shortens the stem of the anchor's group.
fn Grouping.narrow(edit self, anchor: Anchor) {
  proved require @can_narrow(anchor)

  claim identical(self, Grouping { ..old self, stems: @stems })
  claim @stem_of(anchor.word) == (old self).text_of(anchor)
  claim every word, stem in @stems {
    @group(word) == @group(anchor.word) or stem == (old @stems)[word]
  }

  shift = anchor.stem.start - @stems[anchor.word].start
  size = anchor.stem.end - anchor.stem.start
  members = @partition.members[@partition.group_of[anchor.word]]
  prove every word in members {
    fits(@word_at(word), @stems[word].start + shift, @stems[word].start + shift + size)
      and between(@word_at(word), @stems[word].start + shift, @stems[word].start + shift + size)
        == @text_of(anchor)
  } by {
    part_of_same_stem(
      @word_at(anchor.word),
      @stems[anchor.word],
      @word_at(word),
      @stems[word],
      anchor.stem,
    )
  }

  for at, word in members {
    invariant @stems.size == old @stems.size
    invariant every other, stem in @stems {
      if members[..at].has(other) {
        stem.start == (old @stems)[other].start + shift and stem.end == stem.start + size
      } else {
        stem == (old @stems)[other]
      }
    }

    start = @stems[word].start + shift
    @stems[word] = Span { start, end: start + size }
  }
}

// Moves one word's group into another's, and unites their families.
fn Grouping.move_group(edit self, word: Size, into: Size) {
  proved require word < @stems.size and into < @stems.size
  proved require @stem_of(word) == @stem_of(into) and @group(word) != @group(into)
  proved require @kinship.may_merge(@family(word), @family(into))

  claim @grew_from(old self) and @kinship.apart == old @kinship.apart and @stems == old @stems
  claim every a in 0..@stems.size {
    every b in 0..@stems.size {
      (@family(a) == @family(b)) == (old @kinship).would_relate(a, b, word, into)
    }
  }

  claim @partition.group_count() == (old @partition).group_count() - 1
  claim every other in 0..@stems.size {
    @group(other) == (old self).group(
      if (old self).group(other) == (old self).group(word) { into } else { other }
    )
  }

  @partition.merge(@partition.group_of[word], @partition.group_of[into])
  @kinship.unite(word, into)
}
