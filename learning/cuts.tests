fn shown(word: Str, side: Side, options: Options = Options {}) -> List<Text> {
  cuts_of(word, side, options).map(cut => "{cut.stem}/{cut.affix.text}")
}

expect shown("walks", :suffix) == ["walks/", "walk/s", "wal/ks"]
expect shown("walks", :prefix) == ["walks/", "alks/w", "lks/wa"]
expect shown("walking", :suffix, Options { max_affix_size: 1 }) == ["walking/", "walkin/g"]
expect shown("go", :suffix) == [] and shown("", :prefix) == []

// Sizes count letters, and not bytes.
expect shown("книги", :suffix) == ["книги/", "книг/и", "кни/ги"]

expect shown("sha256s", :suffix) == ["sha256s/", "sha256/s"]

// Returns every character of a Unicode class, such as N for the numbers.
fn characters_in(class: Str) -> List<Char> {
  ranges = unicode.category_ranges(class) else panic("{class} isn't a class")
  var characters = List<Char>()
  for range in ranges.chunks(2) {
    for code in range[0]..=range[1] {
      characters.push(Char.of(u32(code)) else panic("a surrogate"))
    }
  }

  characters
}

test "an affix stops short of any number" {
  for number in characters_in("N") {
    expect shown("stem{number}s", :suffix) == ["stem{number}s/", "stem{number}/s"]
    expect shown("a{number}stem", :prefix) == ["a{number}stem/", "{number}stem/a"]
  }
}

test "any letter, mark, punctuation or symbol can be an affix" {
  for character in characters_in(each("L", "M", "P", "S")) {
    expect cuts_of("abc{character}", :suffix, Options {}).size == 2
  }
}

test "every cut makes its word again" (word: Text, side: Side, options: Options) {
  for cut in cuts_of(word, side, options) {
    expect cut.affix.attach(cut.stem) == word
    expect cut.stem.char_count() >= options.min_stem_size
    expect cut.affix.text.char_count() <= options.max_affix_size

    start = cut.affix.stem_start()
    expect pieces_of(word, Span { start, end: start + cut.stem.size }).stem == cut.stem
  }
}

test "the inner letter is the one next to the stem" {
  expect Affix { side: :suffix, text: "ing" }.inner_letter() == 'i'
  expect Affix { side: :prefix, text: "ré" }.inner_letter() == 'é'
  expect Affix { side: :suffix, text: "" }.inner_letter() is none
}
