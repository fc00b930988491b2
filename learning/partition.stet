// Divides words into groups that only ever merge, and keeps chosen pairs of words apart.

must only panic explicitly

pub data Pair { first: Size, second: Size }

// Words and groups are both numbered from 0. Each word starts alone, in the group with its number.
pub type Partition {
  pub readonly group_of: List<Size>,
  // A group that was merged into another is empty.
  pub readonly members: List<List<Size>>,
  pub readonly apart: List<Pair>,
  // For each group, the words that one of its members has to be kept from.
  avoided: List<List<Size>>,
}
  claim @members.size == @group_of.size and @avoided.size == @group_of.size

  // Each word is in its own group, and in no other.
  claim every word, group in @group_of { group < @members.size and @members[group].has(word) }
  claim every group, words in @members {
    every word in words { word < @group_of.size and @group_of[word] == group }
  }

  claim every words in @members { words.all_distinct(word => word) }

  claim every pair in @apart {
    pair.first < @group_of.size
      and pair.second < @group_of.size
      and @group_of[pair.first] != @group_of[pair.second]
      and @avoided[@group_of[pair.first]].has(pair.second)
      and @avoided[@group_of[pair.second]].has(pair.first)
  }

  // A group avoids no other words.
  claim every group, words in @avoided {
    every word in words {
      any pair in @apart {
        pair.first == word and @group_of[pair.second] == group
          or pair.second == word and @group_of[pair.first] == group
      }
    }
  }

// Whether two groups are different, and have no pair of words that has to stay apart.
pub spec fn Partition.may_merge(self, group: Int, other: Int) -> Bool {
  group != other and every pair in @apart {
    not (@group_of[pair.first] == group and @group_of[pair.second] == other)
      and not (@group_of[pair.first] == other and @group_of[pair.second] == group)
  }
}

pub spec fn Partition.group_count(self) -> Int { @members.count(words => words.size > 0) }

pub fn Partition.new(word_count: Size) -> Partition {
  claim result.group_of.size == word_count and result.apart.is_empty()
  claim every word, group in result.group_of { group == word }

  Partition {
    group_of: List.filled_by(word_count, word => word),
    members: List.filled_by(word_count, word => [word]),
    apart: [],
    avoided: List.filled(word_count, List<Size>()),
  }
}

pub fn Partition.keep_apart(edit self, pair: Pair) {
  proved require pair.first < @group_of.size and pair.second < @group_of.size
  proved require @group_of[pair.first] != @group_of[pair.second]

  claim @apart == old @apart + [pair] and @group_of == old @group_of

  @avoided[@group_of[pair.first]].push(pair.second)
  @avoided[@group_of[pair.second]].push(pair.first)
  @apart.push(pair)
}

// Whether a group is different from all of the others, and may be merged with them.
pub fn Partition.can_merge(self, group: Size, others: Set<Size>) -> Bool {
  proved require group < @group_of.size

  claim result == every other in others { @may_merge(group, other) }

  not others.has(group) and @avoided[group].all(word => not others.has(@group_of[word]))
}

// Moves the members of `group` to the group `into`.
pub fn Partition.merge(edit self, group: Size, into: Size) {
  proved require group < @group_of.size and into < @group_of.size and @may_merge(group, into)

  claim @apart == old @apart and @group_of.size == old @group_of.size
  claim every word, before in old @group_of {
    @group_of[word] == if before == group { into } else { before }
  }

  claim if old @members[group].size > 0 and old @members[into].size > 0 {
    @group_count() == (old self).group_count() - 1
  }

  moved = replace(edit @members[group], [])
  for word in moved { @group_of[word] = into }
  @members[into].append(moved)
  inherited = replace(edit @avoided[group], [])
  @avoided[into].append(inherited)
}
