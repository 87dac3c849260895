// trash restore: moves items back out of the trash.
import ./cans { Can }
import ./names
import ./report { Report }
import ./trash { Deletion, Trash }

// `chosen` has positions in `trash.deletions`, with the newest first. That undoes the deletions in
// reverse, so a folder is back before the entries that were removed from it earlier.
pub fn restore(trash: Trash, chosen: [Size], edit report: Report) {
  for can_at, can in trash.cans {
    var entered = Set<Text>()
    for at in chosen {
      deletion = trash.deletions[at]
      if deletion.can != can_at { continue }
      shown = names.absolute(deletion.origin)
      restore_one(can, deletion, edit entered) catch e {
        report.problems.push("{shown} (ID {deletion.number}) stays in the trash: {e.unquoted()}")
        continue
      }

      report.lines.push("restored {shown}")
    }

    if not entered.is_empty() { can.finish_moves_out(entered.keys()) }
  }
}

fn restore_one(can: Can, deletion: Deletion, edit entered: Set<Text>) {
  record = deletion.record
  can.take_out("{deletion.number}", can.top, names.relative(record.path()))
  entered.add(names.relative(record.parents.map(parent => parent.name)))
}
