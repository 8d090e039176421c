// A list that owns its bytes. A guide borrows them, and a record can't borrow from itself, so an
// `OwnedGuide` makes its guide again whenever one is wanted.
//
// Every layout is opened in two steps. Its `open` checks the bytes, and its `view` then cuts them
// into their parts, in a fixed time. Lending a guide repeats just the views:
//
//   keyed.view   gives the table (keys.view), the names (rows.view), the indexes, and the bytes of
//                the spellings
//   plain.view   takes those bytes, or all of a plain list, and gives its columns and its directory
//                (columns.view, directory.view) or else its rows (rows.view)
//
// A view is told what its bytes hold, but only for the proofs. It finds the parts from the sizes
// that are stored with them. A directory's aren't stored, so those are kept here, as its outline.

part of streets

// A list that has been opened and owns the stored bytes, so it can be kept anywhere.
pub type OwnedGuide {
  stored: List<u8>,
  is_keyed: Bool,
  outline: directory.Outline?,
  opened: ProofOnly<Guide>,
}
  claim @is_keyed == @opened.is_keyed(), identical(@outline, @opened.list.outline())
  claim @opened.is_view_of(@stored)

// Viewing these bytes gives this very guide.
spec fn Guide.is_view_of(self, stored: [u8]) -> Bool {
  parts = @keyed else return @list.is_view_of(stored)
  if not keyed.holds(stored, @table(), @callers_list()) { return false }
  (viewed, stored_spellings) = keyed.view(stored, @table(), @callers_list())
  identical(viewed, parts) and @list.is_view_of(stored_spellings)
}

// Takes the bytes, and checks them just as `Guide.open` does.
pub fn OwnedGuide.open(take stored: List<u8>) -> OwnedGuide fails Damaged {
  claim if Guide.open(old stored) returns guide { succeeds and identical(result.guide(), guide) }
  claim every refusal: Damaged { (fails refusal) == (Guide.open(old stored) fails refusal) }
  claim never panics
  claim terminates

  guide = Guide.open(stored)
  (is_keyed, outline) = (guide.keyed is not none, guide.list.outline())
  OwnedGuide { stored, is_keyed, outline, opened: proof_only(guide) }
}

// Lends a guide to the list. Nothing is checked or copied, so this can be done for each keystroke.
pub inline fn OwnedGuide.guide(self) -> Guide {
  claim identical(result, @opened)
  claim never panics
  claim never allocates
  claim terminates

  searched: ProofOnly<List<List<u8>>> = proof_only(@opened.list.names())
  if not @is_keyed {
    return Guide { list: plain.view(@stored, @outline, searched), keyed: none }
  }

  (parts, stored_spellings) =
    keyed.view(@stored, proof_only(@opened.table()), proof_only(@opened.callers_list()))
  Guide { list: plain.view(stored_spellings, @outline, searched), keyed: parts }
}
