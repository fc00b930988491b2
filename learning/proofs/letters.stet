// Shows that each cut's affix has one more code point than the last one's.

part of cuts

// Returns some bytes from one end of a word.
spec fn outer_part(word: [u8], side: Side, size: Int) -> [u8] {
  if side is :suffix { between(word, word.size - size, word.size) } else { between(word, 0, size) }
}

proof fn one_more_letter(word: Str, side: Side, size: Int, larger: Int) {
  spec at = if side is :suffix { word.size - larger } else { size }

  require 0 <= size < larger <= word.size
  require utf8_whole(word, at), utf8_width(word[at]) == larger - size

  claim outer_part(word, side, larger).char_count() == outer_part(word, side, size).char_count() + 1

  spec letter = word.bytes[at..at + larger - size]
  prove letter.char_count() == 1
  counts_add_up(letter, outer_part(word, side, size))
  counts_add_up(outer_part(word, side, size), letter)
}

proof fn counts_add_up(first: [u8], second: [u8]) {
  claim (first + second).char_count() == first.char_count() + second.char_count()

  if second.size > 0 { counts_add_up(first, second[..second.size - 1]) }
}
