// The settings of the learner and its model. The sizes of stems and affixes are in code points.

pub type Sides = suffixes | prefixes | both
pub type Positive = Int where it >= 1

// One stem can't share a pattern with itself.
pub type StemCount = Int where it >= 2

pub data Options {
  // Which ends of a word may be affixes.
  sides: Sides = :suffixes,
  // How many different stems have to share a pattern.
  min_stems: StemCount = 4,
  min_stem_size: Positive = 3,
  // The longest affix of one pattern. A word can have several affixes, from different patterns.
  // A value over 64 counts as 64.
  max_affix_size: Positive = 5,
  // A word with a lower count, such as a typo, is treated as a new one, unless it was joined.
  min_count: Positive = 1,
  // How many times over a stem has to repay the cost of listing it under a pattern. A higher
  // number gives smaller and surer families.
  caution: Positive = 2,
  // The most words in an expansion, counting the one that was asked about. Words that were joined
  // to that one are never left out. This has no effect on what's learned.
  max_expansion_size: Positive? = none,
}
