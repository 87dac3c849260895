// trash restore: moves items back out of the trash.
import unix { Process }
import ./cans { Can }
import ./folders
import ./names { Name }
import ./pieces { Piece }
import ./records { Parent }
import ./report { Refusal, Report }
import ./trash { Trash }

// Restores the pieces in the order given. One that can't be restored stays in the trash.
pub fn restore(trash: Trash, chosen: [Piece], edit report: Report) {
  for can_at, of_can in chosen.group_by(piece => trash.deletions[piece.deletion].can) {
    can = trash.cans[can_at]
    var restorer = Restorer { trash, can }
    for piece in of_can { restorer.restore(piece, edit report) }
    can.finish_moves_out(restorer.entered.keys())
  }
}

// One restore's work in one can. Its paths are from the can's top. `entered` has the folders that
// have yet to be synced.
type Restorer { trash: read Trash, can: read Can, entered: Set<Text> = Set() }

fn Restorer.restore(edit self, piece: Piece, edit report: Report) {
  @bring_back(piece, edit report) catch e {
    shown = names.absolute(@trash.origin_of(piece))
    number = @trash.deletions[piece.deletion].number
    report.problems.push("{shown} (ID {number}) stays in the trash: {e}")
  }
}

fn Restorer.bring_back(edit self, piece: Piece, edit report: Report) {
  record = @trash.record_of(piece)
  var folder = List<Name>()
  for parent in record.parents { folder = @enter(folder, parent, edit report) }

  path = folder + [record.name]
  @can.take_out(names.relative(@trash.path_in_can(piece)), @can.top, names.relative(path))
  @entered.add(names.relative(folder))
  report.lines.push("restored {@shown(path)}")
}

// Returns the path of the folder that has this parent's name in `above`, and rebuilds it if the
// name is free.
fn Restorer.enter(edit self, above: [Name], parent: Parent, edit report: Report) -> List<Name> {
  path = above + [parent.name]
  if not @can.top.exists(names.relative(path)) {
    @can.rebuild(parent, names.relative(path))
    report.lines.push("rebuilt {@shown(path)}")
    return path
  }

  // In a place such as /tmp, anyone could have taken the name, to be handed the item.
  found = folders.describe(@can.top, path)
  if found.user != parent.user and found.user != Process.user() {
    fail Refusal { reason: "{@shown(path)} belongs to another user now" }
  }

  path
}

fn Restorer.shown(self, path: [Name]) -> Text { names.absolute(@can.top_path + path) }
