// All that's in a user's trash. Its cans stay locked for as long as the value lives.
import io
import ./cans { Can }
import ./folders
import ./lineages { Lineages }
import ./names { Name }
import ./pieces { Piece }
import ./records { FolderId, Number, Parent, Record }
import ./report { Report }
import ./tops

// An item in the trash. `can` is its can's position in `Trash.cans`, and `origin` is the absolute
// path that it had.
pub data Deletion { number: Number, record: Record, can: Size, origin: List<Name> }

// The item's name in its can's items/.
fn Deletion.entry(self) -> Name { "{@number}" }

// `deletions` has the newest first, and `positions` finds one there by its can and its entry.
// `visited` identifies these cans, and those that this run has moved on from.
pub type Trash {
  pub readonly cans: List<Can> = [],
  pub readonly lineages: List<Lineages> = [],  // for each can
  pub readonly deletions: List<Deletion> = [],
  positions: Map<(Size, Name), Size> = Map(),
  locks: List<io.Lock> = [],
  visited: Set<(Int, Int)> = Set(),
}

// Opens the cans in the index, and any above the working folder or the paths in `near`. A can that
// can't be opened, or an item whose record can't be read, is reported and doesn't hide the others.
pub fn open(near: [List<Name>], edit report: Report, visited: Set<(Int, Int)> = Set()) -> Trash {
  claim if succeeds {
    every at in 1..result.deletions.size {
      result.deletions[at - 1].number >= result.deletions[at].number
    }
  }

  var found = List<Can>()
  for top in tops.possible(folders.home(), near + [folders.working_folder()], edit report) {
    can = cans.open(top) catch e {
      report.problems.push("can't use the trash in {names.absolute(top)}: {e}")
      continue
    }

    if take can is some(opened) and not visited.has(opened.identity) { found.push(opened) }
  }

  // Every run locks each can once, and in the same order, so no two wait for each other. The sort
  // is stable, so a can keeps the first of its tops.
  found.sort_by(can => can.identity)
  found.dedup_by(can => can.identity)
  var trash = Trash { visited }
  for can in take found { trash.add(can, edit report) }
  trash.deletions.sort_by(deletion => -deletion.number)
  for at, deletion in trash.deletions { trash.positions[(deletion.can, deletion.entry())] = at }
  trash
}

// Closes these cans, and opens any that have turned up since, inside a folder that was restored.
pub fn Trash.move_on(edit self, near: [List<Name>], edit report: Report) {
  visited = copy @visited
  @locks.clear()  // A new can may come before these in the order of locking.
  var again = Report {}
  self = open(near, edit again, visited)
  for problem in again.problems { report.problems.push_unique(problem) }
}

fn Trash.add(edit self, take can: Can, edit report: Report) {
  @locks.push(can.lock())
  @visited.add(can.identity)
  for number in can.numbers() {
    record = can.record(number) catch e {
      report.problems.push("the origin of {can.items.name_of("{number}")} is unknown: {e}")
      continue
    }

    origin = can.top_path + record.path()
    @deletions.push(Deletion { number, record, can: @cans.size, origin })
  }

  @lineages.push(can.lineages())
  @cans.push(can)
}

// A restore may have added stand-ins. What it moved out is still in `deletions`, and `has` tells.
pub fn Trash.reread_lineages(edit self) { @lineages = @cans.map(can => can.lineages()) }

pub fn Trash.can_of(self, piece: Piece) -> read Can { @cans[@deletions[piece.deletion].can] }

pub fn Trash.number_of(self, piece: Piece) -> Number { @deletions[piece.deletion].number }

// The absolute path that the piece had when it was removed.
pub fn Trash.origin_of(self, piece: Piece) -> List<Name> {
  @deletions[piece.deletion].origin + piece.inner
}

// Where the piece is now, in its can's items/.
pub fn Trash.path_in_can(self, piece: Piece) -> List<Name> {
  [@deletions[piece.deletion].entry()] + piece.inner
}

// What a trashed link leads to isn't in the trash. What's in a folder that can't be entered may be,
// so it counts. Listing or restoring it then reports that, and an older one isn't taken for it.
pub fn Trash.has(self, piece: Piece) -> Bool {
  @can_of(piece).items.exists(names.relative(@path_in_can(piece))) catch e {
    match e.reason {
      :link => false
      :denied => true
      else => fail e
    }
  }
}

// The name that the piece had.
pub fn Trash.name_of(self, piece: Piece) -> Name {
  piece.inner.last() else @deletions[piece.deletion].record.name
}

// The folders that were above the piece when it was removed, from its can's top down.
pub fn Trash.parents_of(self, piece: Piece) -> List<Parent> {
  if piece.inner.is_empty() { return @deletions[piece.deletion].record.parents }
  @way_through(Piece { ..piece, inner: piece.inner[..piece.inner.size - 1] })
}

// The parents of a piece that's a folder, and then that folder.
pub fn Trash.way_through(self, piece: Piece) -> List<Parent> {
  itself = folders.describe(@can_of(piece).items, @path_in_can(piece), @name_of(piece))
  @parents_of(piece) + [itself]
}

// The reverse of `path_in_can`. It's none if the item's record couldn't be read.
pub fn Trash.piece_at(self, can: Size, path: [Name]) -> Piece? {
  Piece { deletion: try @positions.get((can, try path.first())), inner: path[1..] }
}

// Gives the name that each entry of a can's items/ had.
pub fn Trash.item_names(self, can: Size) -> Map<Name, Name> {
  Map.of(@deletions.filter(each => each.can == can), each => (each.entry(), each.record.name))
}

// Identifies each folder that was above one of a can's items.
pub fn Trash.parent_ids(self, can: Size) -> Set<FolderId> {
  var ids = Set<FolderId>()
  for deletion in @deletions {
    if deletion.can == can { ids.extend(deletion.record.parents.map(parent => parent.id)) }
  }

  ids
}
