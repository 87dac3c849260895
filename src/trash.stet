// All that's in a user's trash. Its cans stay locked for as long as the value lives.
import io
import ./cans { Can }
import ./folders
import ./names { Name }
import ./pieces { Piece }
import ./records { Number, Record }
import ./report { Report }
import ./tops

// An item in the trash. `can` is its can's position in `Trash.cans`, and `origin` is the absolute
// path that it had.
pub data Deletion { number: Number, record: Record, can: Size, origin: List<Name> }

// `deletions` has the newest first.
pub type Trash {
  pub readonly cans: List<Can> = [],
  pub readonly deletions: List<Deletion> = [],
  locks: List<io.Lock> = [],
}

// Opens the cans in the index, and any above the working folder or the paths in `near`. A can that
// can't be opened, or an item whose record can't be read, is reported and doesn't hide the others.
pub fn open(near: [List<Name>], edit report: Report) -> Trash {
  var found = List<Can>()
  for top in tops.possible(folders.home(), near + [folders.working_folder()], edit report) {
    can = cans.open(top) catch e {
      report.problems.push("can't use the trash in {names.absolute(top)}: {e}")
      continue
    }

    if take can is some(opened) { found.push(opened) }
  }

  // Every run locks each can once, and in the same order, so no two wait for each other.
  found.sort_by(can => can.identity)
  found.dedup_by(can => can.identity)
  var trash = Trash {}
  for can in take found { trash.add(can, edit report) }
  trash.deletions.sort_by(deletion => -deletion.number)
  trash
}

fn Trash.add(edit self, take can: Can, edit report: Report) {
  @locks.push(can.lock())
  for number in can.numbers() {
    record = can.record(number) catch e {
      report.problems.push("the origin of {can.items.name_of("{number}")} is unknown: {e}")
      continue
    }

    origin = can.top_path + record.path()
    @deletions.push(Deletion { number, record, can: @cans.size, origin })
  }

  @cans.push(can)
}

pub fn Trash.can_of(self, piece: Piece) -> read Can { @cans[@deletions[piece.deletion].can] }

// The absolute path that the piece had when it was removed.
pub fn Trash.origin_of(self, piece: Piece) -> List<Name> {
  @deletions[piece.deletion].origin + piece.inner
}

// Where the piece is now, in its can's items/.
pub fn Trash.path_in_can(self, piece: Piece) -> List<Name> {
  var path: List<Name> = ["{@deletions[piece.deletion].number}"]
  path + piece.inner
}

// What a trashed link leads to isn't in the trash.
pub fn Trash.has(self, piece: Piece) -> Bool {
  @can_of(piece).items
      .exists(names.relative(@path_in_can(piece))) catch io.Error { reason: :link, .. } {
    false
  }
}

// The piece's record, as it would be if the piece had been trashed by itself.
pub fn Trash.record_of(self, piece: Piece) -> Record {
  record = @deletions[piece.deletion].record
  name = piece.inner.last() else return record
  path = @path_in_can(piece)
  var within = folders.describe_way(@can_of(piece).items, path[..path.size - 1])
  within[0].name = record.name
  Record { removed_at: record.removed_at, parents: record.parents + within, name }
}
