type Word = Int where 0 <= it < 6

test "words stay apart even when a third would link them" {
  var partition = Partition(3)
  partition.keep_apart(Pair { first: 0, second: 2 })
  partition.merge(0, 1)
  expect partition.members == [[], [1, 0], [2]]
  expect not partition.can_merge(1, Set<Size>.of([2]))
  expect not partition.can_merge(2, Set<Size>.of([1]))
}

test "a merge is refused exactly when it would put a pair together" (
  pairs: List<(Word, Word)>,
  merges: List<(Word, Word)>,
) {
  apart = pairs.filter(((a, b)) => a != b)
  var partition = Partition(6), labels: List<Size> = [0, 1, 2, 3, 4, 5]
  for (first, second) in apart { partition.keep_apart(Pair { first, second }) }

  for (a, b) in merges {
    (group, into) = (labels[a], labels[b])
    merged = labels.map(label => if label == group { into } else { label })
    is_allowed = group != into and apart.all(((first, second)) => merged[first] != merged[second])
    expect partition.can_merge(group, Set<Size>.of([into])) == is_allowed
    if is_allowed {
      partition.merge(group, into)
      labels = merged
    }

    expect partition.group_of == labels
  }
}
