// Terms for the claim that only a chain of joins and patterns makes two words relatives.
//
// The claim is put in terms of boundaries. Any list of words draws one, between those words and all
// others. If no join or pattern crosses a boundary, then no family does. So two words that no chain
// connects are in different families: list all that chains reach from the first.

pub spec fn is_among(word: [u8], words: [Text]) -> Bool {
  opaque
  any each in words { each == word }
}

pub spec fn are_on_one_side(first: [u8], second: [u8], boundary: [Text]) -> Bool {
  is_among(first, boundary) == is_among(second, boundary)
}

// Whether no pair crosses a boundary.
pub spec fn pairs_respect(pairs: [(Text, Text)], boundary: [Text]) -> Bool {
  every (first, second) in pairs { are_on_one_side(first, second, boundary) }
}
