// Cuts a word into a stem and its affixes.

import unicode

import ./options { Options, Sides }

pub type Side = suffix | prefix

// An affix with no text stands for the bare stem.
pub data Affix { side: Side, text: Text }

// Where a stem is in a word, in bytes.
pub data Span { start: Int, end: Int }

// A prefix or a suffix may be empty, and may be made of several affixes.
pub data Pieces { prefix: Text, stem: Text, suffix: Text }

// One way to read a word as a stem with a single affix.
pub data Cut { stem: Str, affix: Affix }

pub fn pieces_of(word: Str, stem: Span) -> Pieces {
  require stem.start <= stem.end, word.is_boundary(stem.start), word.is_boundary(stem.end)

  claim result.prefix + result.stem + result.suffix == word

  Pieces { prefix: word[..stem.start], stem: word[stem.start..stem.end], suffix: word[stem.end..] }
}

// Returns the word that this affix makes of a stem.
pub fn Affix.attach(self, stem: Str) -> Text {
  match @side {
    :suffix => stem + @text
    :prefix => @text + stem
  }
}

// Returns where the stem starts in a word that has this affix.
pub fn Affix.stem_start(self) -> Size {
  match @side {
    :suffix => 0
    :prefix => @text.size
  }
}

// Returns the letter that touches the stem.
pub fn Affix.inner_letter(self) -> Char? {
  var letters = @text[..]
  match @side {
    :suffix => letters.next_char()
    :prefix => letters.next_back()
  }
}

pub fn allowed_sides(sides: Sides) -> List<Side> {
  match sides {
    :suffixes => [:suffix]
    :prefixes => [:prefix]
    :both => [:suffix, :prefix]
  }
}

// Returns every cut of one side that the options allow, shortest affix first.
//
// Cuts fall between code points, and not between graphemes, because in scripts such as Devanagari
// an ending is often a vowel sign on the stem's last letter.
pub fn cuts_of(word: Str, side: Side, options: Options) -> List<Cut> {
  var cuts = List<Cut>(), stem = word
  for _ in 0..=min(options.max_affix_size, word.char_count() - options.min_stem_size) {
    text = if side is :suffix { word[stem.size..] } else { word[..word.size - stem.size] }
    cuts.push(Cut { stem, affix: Affix { side, text } })
    letter = if side is :suffix { stem.next_back() } else { stem.next_char() }

    // A number is never an affix, since someone who searches for sha256 doesn't want sha512.
    if letter is some(removed) and unicode.is_digit(removed) { break }
  }

  cuts
}
