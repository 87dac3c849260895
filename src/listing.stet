// trash list: says what's in the trash.
import io
import zone { Zone }
import ./names
import ./report { Report }
import ./trash { Deletion, Trash }

// Prints the oldest first, so the latest deletions end up next to the prompt.
pub fn list(trash: Trash, local: Zone, edit report: Report) {
  var rows: List<Row> = [Row { id: "ID", removed: "REMOVED", what: "WHAT", path: "PATH" }]
  for deletion in reverse trash.deletions { rows.push(row(trash, deletion, local)) }
  if rows.size > 1 { report.lines.append(aligned(rows)) }
}

data Row { id: Text, removed: Text, what: Text, path: Text }

fn row(trash: Trash, deletion: Deletion, local: Zone) -> Row {
  Row {
    id: "{deletion.number}",
    removed: local.format("%F %T", deletion.record.removed_at),
    what: describe(trash.cans[deletion.can].items, "{deletion.number}"),
    path: names.absolute(deletion.origin),
  }
}

// Gives the kind and the size, which help to tell one version of a path from another.
fn describe(items: io.Folder, path: Str) -> Text {
  stat = items.stat(path) else fail items.error(path, :missing)
  match stat.kind {
    :file => "file, {stat.size.with_noun("byte", "bytes")}"
    :folder => {
      entries = items.list_names(path) catch io.Error { reason: :denied, .. } { return "folder" }
      "folder, {entries.size.with_noun("entry", "entries")}"
    }
    :link | :pipe | :socket | :unknown => stat.kind.name
    :char_device | :block_device => "device"
  }
}

fn aligned(rows: [Row]) -> List<Text> {
  var id_width = 0, what_width = 0
  for row in rows {
    id_width = max(id_width, row.id.size)
    what_width = max(what_width, row.what.size)
  }

  rows.map(row => {
    id = row.id.pad_start(id_width)
    "{id}  {row.removed.pad_end(19)}  {row.what.pad_end(what_width)}  {row.path}"
  })
}
