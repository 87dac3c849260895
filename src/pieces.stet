// What a command acts on: whole deletions, and parts of trashed folders.
import ./names { Name }

// `deletion` is a position in `Trash.deletions`, which has the newest first. `inner` is a path
// inside that item, and is empty for the whole item.
pub data Piece { deletion: Size, inner: List<Name> = [] }

// Whether moving this piece would take `other` along.
fn Piece.covers(self, other: Piece) -> Bool {
  @deletion == other.deletion and other.inner.starts_with(@inner)
}

pub spec fn brings_back(moved: Piece, wanted: Piece) -> Bool {
  moved.deletion == wanted.deletion and wanted.inner.starts_with(moved.inner)
}

// Puts the newest first, and leaves out each piece that's in another. That order undoes the
// deletions in reverse, so a folder is back before the entries that were removed from it earlier.
pub fn in_restoring_order(pieces: [Piece]) -> List<Piece> {
  claim result.size <= pieces.size
  claim every piece in result { pieces.has(piece) }
  claim every piece in pieces {
    any kept in result { brings_back(kept, piece) }
  }

  claim every at in 1..result.size { result[at - 1].deletion <= result[at].deletion }

  sorted = pieces.sorted_by(piece => piece.inner[..]).sorted_by(piece => piece.deletion)
  prove every piece in pieces { sorted.has(piece) }
  var ordered = List<Piece>()
  for at, piece in sorted {
    invariant every done in 0..at {
      any kept in ordered { brings_back(kept, sorted[done]) }
    }

    // A folder sorts just before what's in it.
    if ordered.last() is some(last) and last.covers(piece) { continue }
    ordered.push(piece)
  }

  ordered
}

test "a piece that's in another is left out" {
  (a, ab) = (Piece { deletion: 1, inner: ["a"] }, Piece { deletion: 1, inner: ["a", "b"] })
  (a2, newer) = (Piece { deletion: 1, inner: ["a b"] }, Piece { deletion: 0, inner: ["a", "b"] })
  expect in_restoring_order([ab, a2, a, newer, a]) == [newer, a, a2]
}
