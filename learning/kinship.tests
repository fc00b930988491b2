type Word = Int where 0 <= it < 6

test "words stay apart even when a third would link them" {
  var kinship = Kinship(3)
  kinship.keep_apart(Pair { first: 0, second: 2 })
  kinship.unite(0, 1)
  expect kinship.partition.members == [[], [1, 0], [2]]
  expect not kinship.can_merge(1, 2)
  expect not kinship.can_merge(2, 1)
}

test "a merge is refused exactly when it would put a pair together" (
  pairs: List<(Word, Word)>,
  merges: List<(Word, Word)>,
) {
  apart = pairs.filter(((a, b)) => a != b)
  var kinship = Kinship(6), labels: List<Size> = [0, 1, 2, 3, 4, 5]
  for (first, second) in apart { kinship.keep_apart(Pair { first, second }) }

  for (a, b) in merges {
    merged = labels.map(label => if label == labels[a] { labels[b] } else { label })
    is_allowed = apart.all(((first, second)) => merged[first] != merged[second])
    expect kinship.can_merge(kinship.family_of(a), kinship.family_of(b)) == is_allowed
    expect (kinship.obstacle(kinship.family_of(a), kinship.family_of(b)) is none) == is_allowed
    if is_allowed {
      kinship.unite(a, b)
      labels = merged
    }

    for word in 0..6 {
      for other in 0..6 {
        expect (kinship.family_of(word) == kinship.family_of(other))
          == (labels[word] == labels[other])
      }
    }
  }
}

test "the smaller family is the one that moves" {
  var kinship = Kinship(3)
  kinship.unite(0, 1)
  kinship.unite(1, 2)
  expect kinship.partition.group_of == [1, 1, 1]
}

test "a family that avoids many words passes them all on" {
  var kinship = Kinship(24)
  for second in 4..24 { kinship.keep_apart(Pair { first: 0, second }) }
  kinship.unite(1, 2)
  kinship.unite(0, 1)

  family = kinship.family_of(0)
  expect kinship.can_merge(family, 3) and not kinship.can_merge(family, each(4..24))
  expect kinship.places_avoided(family, Set<Size>.of([3, 9])) == [1]
}
