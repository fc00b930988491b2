// Puts numbered words into families, and keeps chosen pairs of words out of each other's.
//
// To unite words is to merge their families, whether for a pattern or for one of the caller's
// joins.

must only panic explicitly

import ./partition { Partition }

pub data Pair { first: Size, second: Size }

// Up to this size, searching a family's list of words is quicker than a lookup in a large map.
const short_list_size = 8

// A family's number depends on the order of the calls, so nothing that a user sees may go by it.
pub type Kinship {
  // Each group is a family.
  pub readonly partition: Partition,
  pub readonly apart: List<Pair>,
  // For each family, the words that one of its members has to be kept from.
  avoided: List<List<Size>>,
  // For two families that have to stay apart, the position in `apart` of a pair that says so.
  obstacles: Map<(Size, Size), Size>,
}
  claim @avoided.size == @word_count()

  claim every pair in @apart {
    pair.first < @word_count()
      and pair.second < @word_count()
      and @family(pair.first) != @family(pair.second)
      and @avoided[@family(pair.first)].has(pair.second)
      and @avoided[@family(pair.second)].has(pair.first)
      and @obstacles.has(key(@partition.group_of[pair.first], @partition.group_of[pair.second]))
  }

  // Nothing else is avoided, or is an obstacle.
  claim every family, words in @avoided {
    every word in words {
      any pair in @apart {
        pair.first == word and @family(pair.second) == family
          or pair.second == word and @family(pair.first) == family
      }
    }
  }

  claim every (family, other), at in @obstacles {
    family < other and at < @apart.size and @lies_between(@apart[at], family, other)
  }

fn key(family: Size, other: Size) -> (Size, Size) { (min(family, other), max(family, other)) }

pub spec fn Kinship.word_count(self) -> Int { @partition.group_of.size }

pub spec fn Kinship.family(self, word: Int) -> Int { @partition.group_of.get(word) else -1 }

// Whether a pair has one word in each of two families.
pub spec fn Kinship.lies_between(self, pair: Pair, family: Int, other: Int) -> Bool {
  @family(pair.first) == family and @family(pair.second) == other
    or @family(pair.first) == other and @family(pair.second) == family
}

// Whether two families have no pair of words that has to stay apart.
pub spec fn Kinship.may_merge(self, family: Int, other: Int) -> Bool {
  every pair in @apart { not @lies_between(pair, family, other) }
}

// Whether no two of some words have to stay apart, and nor do any of their relatives.
pub spec fn Kinship.may_unite_all(self, words: [Size]) -> Bool {
  every a in words {
    every b in words { @may_merge(@family(a), @family(b)) }
  }
}

// Whether `a` and `b` would be in one family, once those of `first` and `second` were united.
pub spec fn Kinship.would_relate(self, a: Int, b: Int, first: Int, second: Int) -> Bool {
  @family(a) == @family(b)
    or @family(a) == @family(first) and @family(b) == @family(second)
    or @family(a) == @family(second) and @family(b) == @family(first)
}

// Whether no word has left a relative.
pub spec fn Kinship.grew_from(self, before: Kinship) -> Bool {
  @word_count() >= before.word_count() and every a in 0..before.word_count() {
    every b in 0..before.word_count() {
      if before.family(a) == before.family(b) { @family(a) == @family(b) }
    }
  }
}

// Each word starts as a family of its own.
pub fn Kinship.new(word_count: Size) -> Kinship {
  claim result.word_count() == word_count and result.apart.is_empty()
  claim every word, family in result.partition.group_of { family == word }

  Kinship {
    partition: Partition(word_count),
    apart: [],
    avoided: List.filled(word_count, List<Size>()),
    obstacles: Map(),
  }
}

// Adds a word with the next number, in a family of its own.
pub fn Kinship.add_word(edit self) {
  claim @partition.group_of == old @partition.group_of + [(old self).word_count()]
  claim @apart == old @apart

  @partition.add_word()
  @avoided.push([])
}

pub fn Kinship.family_of(self, word: Size) -> Size {
  proved require word < @word_count()

  claim result == @family(word) and result < @word_count()

  @partition.group_of[word]
}

pub fn Kinship.keep_apart(edit self, pair: Pair) {
  proved require pair.first < @word_count() and pair.second < @word_count()
  proved require @family(pair.first) != @family(pair.second)

  claim @apart == old @apart + [pair] and identical(@partition, old @partition)

  (family, other) = (@family_of(pair.first), @family_of(pair.second))
  @avoided[family].push(pair.second)
  @avoided[other].push(pair.first)
  @obstacles[key(family, other)] = @apart.size
  @apart.push(pair)
}

// Returns the position in `apart` of a pair that keeps two families apart, if any does.
pub fn Kinship.obstacle(self, family: Size, other: Size) -> Size? {
  claim (result is none) == @may_merge(family, other)
  claim if result is some(at) {
    at < @apart.size and @lies_between(@apart[at], family, other)
  }

  @obstacles.get(key(family, other))
}

// Returns the words that one of a family's members has to be kept from.
pub fn Kinship.avoided_by(self, family: Size) -> [Size] {
  proved require family < @word_count()

  claim every word in result { word < @word_count() }

  @avoided[family]
}

// Whether a family has to be kept from any other.
pub fn Kinship.avoids_any(self, family: Size) -> Bool {
  proved require family < @word_count()

  claim result or every other: Int { @may_merge(family, other) }

  not @avoided[family].is_empty()
}

pub fn Kinship.can_merge(self, family: Size, other: Size) -> Bool {
  proved require family < @word_count()

  claim result == @may_merge(family, other)

  if @avoided[family].size > short_list_size { return @obstacle(family, other) is none }
  @avoided[family].all(word => @family_of(word) != other)
}

// Returns the positions in `others` of the families that this one has to be kept from. It goes
// through whichever list is shorter, so a position may be repeated.
pub fn Kinship.places_avoided(self, family: Size, others: Set<Size>) -> List<Size> {
  proved require family < @word_count()

  claim every place in result { place < others.size }
  claim every place in 0..others.size {
    result.has(place) or @may_merge(family, others.key_at(place))
  }

  var places = List<Size>()
  if @avoided[family].size <= others.size {
    for done, word in @avoided[family] {
      invariant every place in places { place < others.size }
      invariant every i in 0..done {
        others.position(@family(@avoided[family][i])) is not some(place) or places.has(place)
      }

      if others.position(@family_of(word)) is some(place) { places.push(place) }
    }
  } else {
    for place in 0..others.size {
      if not @can_merge(family, others.key_at(place)) { places.push(place) }
    }
  }

  places
}

// Makes one family of the words' families, unless two of those have to stay apart. Returns whether
// it did.
pub fn Kinship.try_unite_all(edit self, words: [Size]) -> Bool {
  proved require every word in words { word < @word_count() }

  claim result == (old self).may_unite_all(words)
  claim @apart == old @apart and @word_count() == (old self).word_count() and @grew_from(old self)
  claim if result {
    every word in words { @family(word) == @family(words[0]) }
  }

  for word in words {
    family = @family_of(word)
    if @avoids_any(family) and not words.all(other => @can_merge(family, @family_of(other))) {
      return false
    }
  }

  for at, word in words {
    invariant @apart == old @apart and @word_count() == (old self).word_count()
    invariant @grew_from(old self) and @may_unite_all(words)
    invariant every i in 0..at { @family(words[i]) == @family(words[0]) }

    @unite(word, words[0])
  }

  true
}

// Makes one family of two words' families, if they aren't one already.
pub fn Kinship.unite(edit self, first: Size, second: Size) {
  proved require first < @word_count() and second < @word_count()
  proved require @may_merge(@family(first), @family(second))

  claim @apart == old @apart and @word_count() == (old self).word_count()
  claim @family(first) == (old self).family(first) or @family(first) == (old self).family(second)
  claim every word, before in old @partition.group_of {
    is_united = before == (old self).family(first) or before == (old self).family(second)
    @family(word) == if is_united { @family(first) } else { before }
  }

  (family, other) = (@family_of(first), @family_of(second))
  if family == other { return }

  // Moving the smaller family keeps a long chain of joins from taking the square of its length.
  if @partition.members[family].size <= @partition.members[other].size {
    @merge(family, other)
  } else {
    @merge(other, family)
  }
}

fn Kinship.merge(edit self, family: Size, into: Size) {
  proved require family < @word_count() and into < @word_count()
  proved require family != into and @may_merge(family, into)

  claim @apart == old @apart and @word_count() == (old self).word_count()
  claim every word, before in old @partition.group_of {
    @family(word) == if before == family { into } else { before }
  }

  inherited = replace(edit @avoided[family], [])
  prove every word in inherited {
    word < @partition.group_of.size
      and @partition.group_of[word] != family
      and @partition.group_of[word] != into
  }

  for done, word in inherited {
    invariant every (a, b), at in @obstacles {
      a < b
        and at < @apart.size
        and ((old self).lies_between(@apart[at], a, b)
          or a == into and (old self).lies_between(@apart[at], family, b)
          or b == into and (old self).lies_between(@apart[at], family, a))
    }

    invariant every (a, b), _ in old @obstacles {
      @obstacles.has((a, b))
        or a == family and @obstacles.has(key(into, b))
        or b == family and @obstacles.has(key(into, a))
    }

    invariant every i in 0..done {
      not @obstacles.has(key(family, @partition.group_of[inherited[i]]))
    }

    other = @partition.group_of[word]
    if @obstacles.swap_remove(key(family, other)) is some(at) { @obstacles[key(into, other)] = at }
  }

  prove every (a, b), _ in @obstacles { a != family and b != family }
  @avoided[into].append(inherited)
  @partition.merge(family, into)
}
