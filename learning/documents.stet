// Records which documents each word is in. lookalikes.stet says what's made of that.

must only panic explicitly

// A document with fewer different words than this is no evidence. A title has one form of a word or
// another, so enough titles would make any relatives look like strangers.
const min_document_size = 32

// A document is full if a word has this many others beside it. A shorter one has less room for a
// relative, and counts for less in proportion. This number fits real manuals and messages.
pub const full_room = 128

pub type Occurrences {
  // Documents are numbered as they're added, so each list is sorted.
  pub readonly documents_of: Map<Text, List<Size>> = Map(),
  // For each document, how many other words a word has beside it, up to `full_room`.
  pub readonly rooms: List<Size> = [],
}
  claim every _, documents in @documents_of {
    every document in documents { document < @rooms.size }
  }

  // Every document that's weighed has at least 32 different words: any one, and 31 beside it.
  claim every room in @rooms { room >= 31 }

pub fn Occurrences.new() -> Occurrences { Occurrences {} }

pub spec fn Occurrences.document_count(self) -> Int { @rooms.size }

pub fn Occurrences.add_document(edit self, words: [Str]) {
  different = Set.of(words)
  if different.size < min_document_size { return }

  document = @rooms.size
  @rooms.push(min(different.size - 1, full_room))
  for word in different { @documents_of.get_or_insert(word, []).push(document) }
}
