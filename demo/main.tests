import system { FakeEnv, FakeLog, FakeStdout }

test "the sample shows each kind of expansion" {
  var stdout = FakeStdout.new()
  code = with Console = edit stdout, Log = FakeLog.new(), Env = FakeEnv.new() { main() }
  expect code == 0
  expect stdout.out.utf8_lossy().lines() == [
    "54 families, 2 patterns",
    "  ~ ~ed ~ing ~s: 6 stems, such as climb, enter, paint",
    "  ~ ~s: 12 stems, such as captain, explain, harbor",
    "[paint]ed (learned): painted paint painting paints",
    "[ship]s (learned): ships ship",
    "[news] (learned): news",
    "[explain]ing (inferred): explaining explain explains",
    "[anchor]ing (guessed): anchoring anchor anchored anchors",
    "[fog] (unknown): fog",
  ]
}

test "words are folded, and keep their marks" {
  model = Model.learn(corpus_of("Cafe\u{301}, CAFÉ! कमरों\n\n"))
  expect model.families.flat_map(family => family.words) == ["café", "कमरों"]
}
