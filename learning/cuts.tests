fn shown(word: Str, side: Side, options: Options = Options {}) -> List<Text> {
  cuts_of(word, side, options).map(cut => "{cut.stem}/{cut.affix.text}")
}

expect shown("walks", :suffix) == ["walks/", "walk/s", "wal/ks"]
expect shown("walks", :prefix) == ["walks/", "alks/w", "lks/wa"]
expect shown("walking", :suffix, Options { max_affix_size: 1 }) == ["walking/", "walkin/g"]
expect shown("go", :suffix) == [] and shown("", :prefix) == []

// Sizes count letters, and not bytes.
expect shown("книги", :suffix) == ["книги/", "книг/и", "кни/ги"]

expect shown("sha256s", :suffix) == ["sha256s/", "sha256/s"]

test "every cut joins back into its word" (word: Text, side: Side, options: Options) {
  for cut in cuts_of(word, side, options) {
    expect cut.affix.attach(cut.stem) == word
    expect cut.stem.char_count() >= options.min_stem_size
    expect cut.affix.text.char_count() <= options.max_affix_size

    start = cut.affix.stem_start()
    expect pieces_of(word, Span { start, end: start + cut.stem.size }).stem == cut.stem
  }
}

test "the inner letter is the one next to the stem" {
  expect Affix { side: :suffix, text: "ing" }.inner_letter() == 'i'
  expect Affix { side: :prefix, text: "ré" }.inner_letter() == 'é'
  expect Affix { side: :suffix, text: "" }.inner_letter() is none
}
