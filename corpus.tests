import /tests/languages { links_of, reached }
import /tests/samples { borrowed, padded }

test "a word's counts are added up" {
  var corpus = Corpus.new()
  corpus.add_word("walk", 2)
  corpus.add_word("Walk")
  corpus.add_word("walk", 3)
  expect corpus.counts == Map.of_pairs([("walk", 5), ("Walk", 1)])
}

test "a word that's refused changes nothing" {
  var corpus = Corpus.new()
  corpus.add_word("the", Int.max_value())
  expect corpus.add_word("") fails :empty_word
  expect corpus.add_word("walk", -1) fails :negative_count("walk")
  expect corpus.add_word("walk", 1) fails :counts_too_large
  expect corpus.add_document(["walk"]) fails :counts_too_large
  expect corpus.add_occurrences(["walk", ""]) fails :empty_word
  expect corpus.add_document(borrowed(padded(["walk"], 32))) fails :counts_too_large
  expect corpus.add_occurrences(borrowed(padded(["walk", ""], 33))) fails :empty_word
  expect corpus.counts.keys() == ["the"] and corpus.occurrences == Occurrences()
}

test "a document with an empty word is refused whole" {
  var corpus = Corpus.new()
  expect corpus.add_document(["walk", "", "walks"]) fails :empty_word
  expect corpus.add_document(borrowed(padded(["walk", "", "walks"], 34))) fails :empty_word
  expect corpus == Corpus.new()
}

test "a word can't be separated from itself or from nothing" {
  var corpus = Corpus.new()
  expect corpus.separate("news", "news") fails :same_word("news")
  expect corpus.separate("news", "") fails :empty_word
  expect corpus.ties.separations.is_empty()
}

test "a word can't be joined to itself or to nothing" {
  var corpus = Corpus.new()
  expect corpus.join("yard", "yard") fails :joined_to_itself("yard")
  expect corpus.join("yard", "") fails :empty_word
  expect corpus.join("", each("yard", "")) fails :empty_word
  expect corpus == Corpus.new()
}

test "a contradiction is explained by the words of the separation" {
  problem = Problem.joined_and_separated("new", "news")
  expect "{problem}" == `"new" and "news" can't be both joined and separated`
}

type Letter = Int where 0 <= it < 7

data Call { is_join: Bool, first: Letter, second: Letter }

test "a call is refused exactly when separated words would count as joined" (calls: List<Call>) {
  var corpus = Corpus.new()
  for call in calls.filter(call => call.first != call.second) {
    (first, second) = ("w{call.first}", "w{call.second}")
    var joins = copy corpus.ties.joins, separations = copy corpus.ties.separations
    if call.is_join { joins.push((first, second)) } else { separations.push((first, second)) }
    broken = separations.filter(((a, b)) => reached(a, links_of(joins)).has(b))

    before = copy corpus
    {
      if call.is_join { corpus.join(first, second) } else { corpus.separate(first, second) }
    } catch problem {
      expect problem is :joined_and_separated(a, b) and broken.has((a, b))
      expect corpus == before
      continue
    }

    expect broken.is_empty()
      and corpus.ties.joins == joins
      and corpus.ties.separations == separations
  }
}
