// Lists each affix with its carriers and its stems. A word that's repeated has a higher count.
fn found(text: Str, options: Options = Options { min_stems: 2 }) -> List<Text> {
  var counts = Map<Text, Int>()
  for word in text.words() { counts.increment(word) }

  candidates = Candidates(Vocabulary(counts, 1), options)
  candidates.affixes.map(candidate => {
    stems = candidate.forms.map(form => candidates.stems[form.stem].text)
    "-{candidate.affix.text} {candidate.carriers}: {stems.join(" ")}"
  })
}

test "an affix needs enough stems that other words share" {
  expect found("walk walks jump jumps jumped glass") == ["-s 3: jump walk", "- 6: jump walk"]
}

test "prefixes are found only when they're asked for" {
  words = "baca dibaca tulis ditulis"
  expect found(words) == []
  expect found(words, Options { sides: :prefixes, min_stems: 2 })
    == ["-di 2: baca tulis", "- 4: baca tulis"]
}

test "a common word isn't an affix" {
  words = "file filename host hostname name name"
  expect found(words) == ["-name 2: file host", "- 5: file host"]
  expect found("{words} name") == ["- 5: file host"]
}

test "an affix's uses are those of its words" {
  expect found("file filename filename host hostname name name name")
    == ["-name 2: file host", "- 5: file host"]
}

test "a word of three letters can be part of a compound, and one of two can't" {
  expect found("file fileset host hostset set set set") == ["- 5: file host"]
  expect found("дом домик стол столик ик ик ик") == ["-ик 2: дом стол", "- 4: дом стол"]
}
