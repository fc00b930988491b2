import ./cuts { Pieces, pieces_of }

fn anchor(word: Size, start: Int, end: Int) -> Anchor { Anchor { word, stem: Span { start, end } } }

test "a shorter stem is passed on to every relative" {
  vocabulary =
    Vocabulary(Map<Text, Int>.of_pairs([("create", 1), ("creating", 1), ("recreate", 1)]), 1)
  var grouping = Grouping(vocabulary, Kinship(3))
  grouping.unite([anchor(0, 0, 6), anchor(2, 2, 8)])
  grouping.unite([anchor(1, 0, 5), anchor(0, 0, 5)])

  expect grouping.partition.group_of == [1, 1, 1]
  expect pieces_of("recreate", grouping.stems[2])
    == Pieces { prefix: "re", stem: "creat", suffix: "e" }
}
