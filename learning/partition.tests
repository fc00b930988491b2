type Word = Int where 0 <= it < 6

test "a merged group takes the number of the one that it moves into" (merges: List<(Word, Word)>) {
  var partition = Partition(6), labels: List<Size> = [0, 1, 2, 3, 4, 5]
  for (a, b) in merges {
    (group, into) = (labels[a], labels[b])
    if group == into { continue }
    partition.merge(group, into)
    labels = labels.map(label => if label == group { into } else { label })
    expect partition.group_of == labels
  }
}
