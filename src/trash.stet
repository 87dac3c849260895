// All that's in a user's trash. Its cans stay locked for as long as the value lives.
import io
import ./cans { Can }
import ./folders
import ./names { Name }
import ./records { Number, Record }
import ./report { Report }

// An item in the trash. `can` is its can's position in `Trash.cans`, and `origin` is the absolute
// path that it had.
pub data Deletion { number: Number, record: Record, can: Size, origin: List<Name> }

// `deletions` has the newest first.
pub type Trash {
  pub readonly cans: List<Can> = [],
  pub readonly deletions: List<Deletion> = [],
  locks: List<io.Lock> = [],
}

// An item whose record can't be read is reported and left alone, and doesn't hide the others.
pub fn open(edit report: Report) -> Trash {
  var trash = Trash {}
  if cans.open(folders.home()) is some(can) { trash.add(can, edit report) }
  trash.deletions.sort_by(deletion => -deletion.number)
  trash
}

fn Trash.add(edit self, take can: Can, edit report: Report) {
  @locks.push(can.lock())
  for number in can.numbers() {
    record = can.record(number) catch e {
      report.problems.push("the origin of {can.items.name_of("{number}")} is unknown: {e}")
      continue
    }

    origin = can.top_path + record.path()
    @deletions.push(Deletion { number, record, can: @cans.size, origin })
  }

  @cans.push(can)
}
