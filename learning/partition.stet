// Divides words into groups that only ever merge.

must only panic explicitly

// Words and groups are both numbered from 0. Each word starts alone, in the group with its number.
pub type Partition {
  pub readonly group_of: List<Size>,
  // A group that was merged into another is empty.
  pub readonly members: List<List<Size>>,
}
  claim @members.size == @group_of.size

  // Each word is in its own group, and in no other.
  claim every word, group in @group_of { group < @members.size and @members[group].has(word) }
  claim every group, words in @members {
    every word in words { word < @group_of.size and @group_of[word] == group }
  }

  claim every words in @members { words.all_distinct(word => word) }

pub spec fn Partition.group_count(self) -> Int { @members.count(words => words.size > 0) }

pub fn Partition.new(word_count: Size) -> Partition {
  claim result.group_of.size == word_count
  claim every word, group in result.group_of { group == word }

  Partition {
    group_of: List.filled_by(word_count, word => word),
    members: List.filled_by(word_count, word => [word]),
  }
}

// Adds a word with the next number, in a group of its own.
pub fn Partition.add_word(edit self) {
  claim @group_of == old @group_of + [old @group_of.size]

  word = @group_of.size
  @group_of.push(word)
  @members.push([word])
}

// Moves the members of `group` to the group `into`.
pub fn Partition.merge(edit self, group: Size, into: Size) {
  proved require group < @group_of.size and into < @group_of.size and group != into

  claim @group_of.size == old @group_of.size
  claim every word, before in old @group_of {
    @group_of[word] == if before == group { into } else { before }
  }

  claim if old @members[group].size > 0 and old @members[into].size > 0 {
    @group_count() == (old self).group_count() - 1
  }

  moved = replace(edit @members[group], [])
  for word in moved { @group_of[word] = into }
  @members[into].append(moved)
}
