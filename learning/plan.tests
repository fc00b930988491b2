type Word = Int where 0 <= it < 8

fn united(labels: [Size], words: [Size]) -> List<Size> {
  labels.map(label => if words.any(word => labels[word] == label) {
    labels[words[0]]
  } else {
    label
  })
}

test "a link is refused exactly when it and the earlier ones would put a pair together" (
  joins: [(Word, Word); 2],
  pairs: [(Word, Word); 3],
  links: List<(Word, Word, Word?)>,
) {
  var kinship = Kinship(8), labels: List<Size> = [0, 1, 2, 3, 4, 5, 6, 7]
  for (a, b) in joins {
    kinship.unite(a, b)
    labels = united(labels, [a, b])
  }

  apart = pairs.filter(((a, b)) => labels[a] != labels[b])
  for (first, second) in apart { kinship.keep_apart(Pair { first, second }) }

  var plan = Plan()
  for (a, b, c) in links {
    words: List<Size> = [a, b, c else a]
    merged = united(labels, words)
    is_allowed = apart.all(((first, second)) => merged[first] != merged[second])
    expect plan.try_unite(words, kinship) == is_allowed
    if is_allowed { labels = merged }
  }
}
