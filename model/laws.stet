// Proves the rules that take more than one call to state. None of this is ever run.

part of model

// Of the learned words that patterns link a new word to, the commonest gives it its family and its
// pieces.
pub proof fn new_word_follows_commonest_link(model: Model, word: Str) {
  spec analogies = model.analogies.for_word(word)
  spec expansion = model.full_expansion(word)

  claim if expansion.basis is :inferred {
    any link in analogies {
      model.is_commonest(link, analogies)
        and model.family(link.form)?.words == expansion.words[1..]
        and model.pieces(word).stem == link.stem.of(word)
    }
  }

  spec interpretation = model.interpret_new_word(word)
  prove if expansion.basis is :inferred {
    interpretation.basis is :inferred and interpretation.relatives == expansion.words[1..]
  }

  prove if expansion.basis is :inferred { model.pieces(word).stem == interpretation.stem.of(word) }
}

// Two separated words never get the same family, whether or not they were learned from.
pub proof fn separated_words_get_different_families(model: Model, first: Text, second: Text) {
  require model.separations.has((first, second))

  spec one = model.full_expansion(first)
  spec other = model.full_expansion(second)

  claim if one.basis is :learned | :inferred and other.basis is :learned | :inferred {
    every word in one.words { not other.words.has(word) }
  }

  prove if one.basis is :learned | :inferred {
    model.own_or_linked_family(first) is some(at)
      and every word in one.words { word == first or model.family_of.get(word) == at }
  }

  prove if other.basis is :learned | :inferred {
    model.own_or_linked_family(second) is some(at)
      and every word in other.words { word == second or model.family_of.get(word) == at }
  }

  prove if one.basis is :learned | :inferred and other.basis is :learned | :inferred {
    model.own_or_linked_family(first) != model.own_or_linked_family(second)
  }
}

// Whatever the limit, the word at the start of a chain of joins expands to each of the others.
pub proof fn joined_words_expand_to_each_other(model: Model, chain: [Text], end: Size) {
  require 1 <= end < chain.size
  require every at in 0..end {
    model.joins.has((chain[at], chain[at + 1])) or model.joins.has((chain[at + 1], chain[at]))
  }

  claim model.expand(chain[0]).words.has(chain[end])
  claim model.family(chain[0]) is some(family) and family.words.has(chain[end])
  claim model.tie_index.are_joined(chain[0], chain[end])

  if end > 1 { joined_words_expand_to_each_other(model, chain, end - 1) }
}

// The full expansion that `expand` shortens is the one that a model with no limit gives.
pub proof fn limit_changes_nothing_learned(corpus: Corpus, options: Options, word: Str) {
  spec unlimited = Options { ..options, max_expansion_size: none }

  claim if Model.learn(corpus, options) returns model
      and Model.learn(corpus, unlimited) returns plain {
    identical(model.families, plain.families)
      and identical(model.patterns, plain.patterns)
      and model.lookalikes == plain.lookalikes
      and model.pieces(word) == plain.pieces(word)
      and model.full_expansion(word) == plain.expand(word)
  }
}
