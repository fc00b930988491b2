// Says how many bits it takes to describe words, which is what the learner tries to shorten.

must only panic explicitly

// A code for a vocabulary's letters, in which common letters are short.
pub type Spelling {
  letter_bits: Map<Char, F64>,
  unknown_letter_bits: F64,
  end_bits: F64,
  // A vocabulary has no order, so each word is cheaper by the cost of saying where it comes.
  position_bits: F64,
}

pub fn Spelling.new(words: Set<Text>) -> Spelling {
  var uses = Map<Char, Int>()
  for word in words {
    for letter in word.chars { uses.increment(letter) }
  }

  // Each word has an end mark. One more symbol is set aside for a letter that was never seen.
  total = uses.values().sum(count => F64(count)) + F64(words.size + 1)
  word_count = F64(max(words.size, 1))
  Spelling {
    letter_bits: Map.of_pairs(uses.map((letter, count) => (letter, (total / F64(count)).log2()))),
    unknown_letter_bits: total.log2(),
    end_bits: (total / word_count).log2(),
    position_bits: word_count.log2(),
  }
}

// Returns the cost of writing a text out, with its end mark.
pub fn Spelling.bits(self, text: Str) -> F64 {
  var total = @end_bits
  for letter in text.chars { total += @letter_bits.get(letter) else @unknown_letter_bits }
  total
}

// Returns what's saved each time that a word reuses this stem, and doesn't spell it again. That's
// little or nothing for a stem so short that two words would share it by chance.
pub fn Spelling.stem_bits(self, stem: Str) -> F64 { @bits(stem) - @position_bits }

// Returns the cost of saying how many of some words are chosen, and which.
pub fn choice_bits(chosen: Int, among: Int) -> F64 {
  require 0 <= chosen <= among

  log2_factorial(F64(among) + 1.0)
    - log2_factorial(F64(chosen))
    - log2_factorial(F64(among - chosen))
}

fn log2_factorial(n: F64) -> F64 { (n + 1.0).ln_gamma() / F64(2).ln() }

// Returns what a stem has left after it pays for a pattern that holds for only `chosen` of the
// `among` words that it could hold for. A stem is trusted with the pattern only if that's above 0,
// so the rarer the pattern, the longer the stem has to be.
pub fn spare_bits(stem_bits: F64, chosen: i128, among: Int, caution: Int) -> F64 {
  stem_bits - F64(caution) * (F64(among) / F64(chosen)).log2()
}
