// Cuts a word into a stem and its affixes.

must only panic explicitly

part proofs/letters

import unicode

import ./options { Options, Sides }

// Each cut holds a copy of its affix, so with no ceiling a word's cuts would take the square of its
// length in memory.
const longest_affix = 64

pub type Side = suffix | prefix

// An affix with no text stands for the bare stem.
pub data Affix { side: Side, text: Text }

// Where a stem is in a word, in bytes.
pub data Span { start: Int, end: Int }

// A prefix or a suffix may be empty, and may be made of several affixes.
pub data Pieces { prefix: Text, stem: Text, suffix: Text }

// One way to read a word as a stem with a single affix.
pub data Cut { stem: Str, affix: Affix }

// Whether a part of a text is inside it, and cuts none of its letters in two.
pub spec fn fits(text: [u8], start: Int, end: Int) -> Bool {
  0 <= start <= end <= text.size and text.is_boundary(start) and text.is_boundary(end)
}

pub spec fn between(text: [u8], start: Int, end: Int) -> [u8] {
  if 0 <= start <= end <= text.size { text[start..end] } else { [] }
}

pub spec fn Span.fits(self, text: [u8]) -> Bool { fits(text, @start, @end) }

pub spec fn Span.of(self, text: [u8]) -> [u8] { between(text, @start, @end) }

// If two words have the same stem, a part of it in one is at the same place in the other's.
pub proof fn part_of_same_stem(word: [u8], stem: Span, other: [u8], other_stem: Span, part: Span) {
  require stem.fits(word), other_stem.fits(other), stem.of(word) == other_stem.of(other)
  require part.fits(word), stem.start <= part.start, part.end <= stem.end

  spec shift = other_stem.start - stem.start
  claim fits(other, part.start + shift, part.end + shift)
  claim between(other, part.start + shift, part.end + shift) == part.of(word)
}

pub spec fn attached(stem: [u8], side: Side, affix: [u8]) -> [u8] {
  if side is :suffix { stem + affix } else { affix + stem }
}

pub spec fn Affix.makes(self, stem: [u8], word: [u8]) -> Bool {
  word == attached(stem, @side, @text)
}

// A span of a stem is a span of any word that's made from it.
pub proof fn span_in_word(affix: Affix, stem: Str, word: Str, span: Span, moved: Span) {
  require affix.makes(stem, word), 0 <= span.start <= span.end <= stem.size
  require moved.start == span.start + affix.stem_start(), moved.end == span.end + affix.stem_start()

  claim moved.fits(word) == span.fits(stem)
  claim word.bytes[moved.start..moved.end] == stem.bytes[span.start..span.end]
}

pub fn pieces_of(word: Str, stem: Span) -> Pieces {
  require stem.start <= stem.end, word.is_boundary(stem.start), word.is_boundary(stem.end)

  claim result.prefix + result.stem + result.suffix == word
  claim result.stem == word.bytes[stem.start..stem.end]

  Pieces { prefix: word[..stem.start], stem: word[stem.start..stem.end], suffix: word[stem.end..] }
}

// Returns the word that this affix makes of a stem.
pub fn Affix.attach(self, stem: Str) -> Text {
  claim @makes(stem, result)

  match @side {
    :suffix => stem + @text
    :prefix => @text + stem
  }
}

// Returns the pieces of the word that this affix makes of a stem.
pub fn Affix.pieces_with(self, stem: Str) -> Pieces {
  match @side {
    :suffix => Pieces { prefix: "", stem, suffix: @text }
    :prefix => Pieces { prefix: @text, stem, suffix: "" }
  }
}

// Returns where the stem starts in a word that has this affix.
pub fn Affix.stem_start(self) -> Size {
  match @side {
    :suffix => 0
    :prefix => @text.size
  }
}

// Returns the letter that touches the stem.
pub fn Affix.inner_letter(self) -> Char? {
  var letters = @text[..]
  match @side {
    :suffix => letters.next_char()
    :prefix => letters.next_back()
  }
}

pub fn allowed_sides(sides: Sides) -> List<Side> {
  match sides {
    :suffixes => [:suffix]
    :prefixes => [:prefix]
    :both => [:suffix, :prefix]
  }
}

// Returns every cut of one side that the options allow, shortest affix first.
//
// Cuts fall between code points, and not between graphemes, because in scripts such as Devanagari
// an ending is often a vowel sign on the stem's last letter.
pub fn cuts_of(word: Str, side: Side, options: Options) -> List<Cut> {
  claim every cut in result { cut.affix.side == side and cut.affix.makes(cut.stem, word) }
  claim result.all_distinct(cut => cut.affix.text.size)

  // However long a word is, it has few cuts, and each copies little of it.
  claim result.size <= 65 and every cut in result { cut.affix.text.char_count() <= 64 }

  var cuts = List<Cut>(), stem = word
  longest = min(options.max_affix_size, longest_affix)
  for removed_count in 0..=min(longest, word.char_count() - options.min_stem_size) {
    invariant outer_part(word, side, word.size - stem.size).char_count() == removed_count
    invariant if side is :suffix {
      stem == word.bytes[..stem.size] and word.is_boundary(stem.size)
    } else {
      stem == word.bytes[word.size - stem.size..] and word.is_boundary(word.size - stem.size)
    }

    invariant every cut in cuts { cut.affix.text.size + stem.size < word.size }

    text = if side is :suffix { word[stem.size..] } else { word[..word.size - stem.size] }
    cuts.push(Cut { stem, affix: Affix { side, text } })
    letter = if side is :suffix { stem.next_back() } else { stem.next_char() }
    removed = letter else break
    proof one_more_letter(word, side, text.size, word.size - stem.size)

    // A number is never an affix, since someone who searches for sha256 doesn't want sha512.
    if is_number(removed) { break }
  }

  cuts
}

// This covers digits in any script, and the likes of Ⅱ, ² and ½.
fn is_number(letter: Char) -> Bool {
  unicode.category(letter) is :decimal_number | :letter_number | :other_number
}
