// trash restore: moves items back out of the trash.
import io
import unix { Process }
import ./cans { Can }
import ./folders
import ./names { Name }
import ./records { Parent }
import ./report { Refusal, Report }
import ./trash { Deletion, Trash }

// `chosen` has positions in `trash.deletions`, with the newest first. That undoes the deletions in
// reverse, so a folder is back before the entries that were removed from it earlier.
pub fn restore(trash: Trash, chosen: [Size], edit report: Report) {
  for can_at, can in trash.cans {
    var restorer = Restorer { can }
    for at in chosen {
      if trash.deletions[at].can == can_at { restorer.restore(trash.deletions[at], edit report) }
    }

    if not restorer.entered.is_empty() { can.finish_moves_out(restorer.entered.keys()) }
  }
}

// One restore's work in one can. Its paths are from the can's top. `entered` has the folders that
// have yet to be synced.
type Restorer { can: read Can, entered: Set<Text> = Set() }

fn Restorer.restore(edit self, deletion: Deletion, edit report: Report) {
  @bring_back(deletion, edit report) catch e {
    reason = match e {
      io.Error(error) => error.unquoted()
      Refusal(refusal) => refusal.reason
    }

    shown = names.absolute(deletion.origin)
    report.problems.push("{shown} (ID {deletion.number}) stays in the trash: {reason}")
  }
}

fn Restorer.bring_back(edit self, deletion: Deletion, edit report: Report) {
  var folder = List<Name>()
  for parent in deletion.record.parents { folder = @enter(folder, parent, edit report) }

  path = folder + [deletion.record.name]
  @can.take_out("{deletion.number}", @can.top, names.relative(path))
  @entered.add(names.relative(folder))
  report.lines.push("restored {@shown(path)}")
}

// Returns the path of the folder that has this parent's name in `above`, and rebuilds it if the
// name is free.
fn Restorer.enter(edit self, above: [Name], parent: Parent, edit report: Report) -> List<Name> {
  path = above + [parent.name]
  if not @can.top.exists(names.relative(path)) {
    @can.rebuild(parent, names.relative(path))
    report.lines.push("rebuilt {@shown(path)}")
    return path
  }

  // In a place such as /tmp, anyone could have taken the name, to be handed the item.
  found = folders.describe(@can.top, path)
  if found.user != parent.user and found.user != Process.user() {
    fail Refusal { reason: "{@shown(path)} belongs to another user now" }
  }

  path
}

fn Restorer.shown(self, path: [Name]) -> Text { names.absolute(@can.top_path + path) }
