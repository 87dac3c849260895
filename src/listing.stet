// trash list: says what's in the trash.
import io
import zone { Zone }
import ./names
import ./pieces { Piece }
import ./report { Report }
import ./trash { Trash }

// Prints the oldest first, so the latest deletions end up next to the prompt.
pub fn list(trash: Trash, chosen: [Piece], shows_contents: Bool, local: Zone, edit report: Report) {
  var rows: List<Row> = [Row { id: "ID", removed: "REMOVED", what: "WHAT", path: "PATH" }]
  for piece in chosen.sorted_by(piece => -piece.deletion) {
    {
      rows.push(row(trash, piece, local))
      if shows_contents {
        for part in contents(trash, piece, edit report) { rows.push(row(trash, part, local)) }
      }
    } catch e {
      report.problems.push(e.unquoted())
    }
  }

  if rows.size > 1 { report.lines.append(aligned(rows)) }
}

// Returns all that's inside a piece, at any depth.
fn contents(trash: Trash, piece: Piece, edit report: Report) -> List<Piece> {
  items = trash.can_of(piece).items
  path = names.relative(trash.path_in_can(piece))
  if items.stat(path)?.kind != :folder { return [] }
  entries = items.walk(path, _ => true, (_, failure) => report.problems.push(failure.unquoted()))
  entries.map(entry => Piece { ..piece, inner: names.follow(piece.inner, entry.name) })
}

data Row { id: Text, removed: Text, what: Text, path: Text }

fn row(trash: Trash, piece: Piece, local: Zone) -> Row {
  deletion = trash.deletions[piece.deletion]
  Row {
    id: "{deletion.number}",
    removed: local.format("%F %T", deletion.record.removed_at),
    what: describe(trash.can_of(piece).items, names.relative(trash.path_in_can(piece))),
    path: names.absolute(trash.origin_of(piece)),
  }
}

// Gives the kind and the size, which help to tell one version of a path from another.
fn describe(items: io.Folder, path: Str) -> Text {
  stat = items.stat(path) else fail items.error(path, :missing)
  match stat.kind {
    :file => "file, {stat.size.with_noun("byte", "bytes")}"
    :folder => {
      entries = items.list_names(path) catch io.Error { reason: :denied, .. } { return "folder" }
      "folder, {entries.size.with_noun("entry", "entries")}"
    }
    :link | :pipe | :socket | :unknown => stat.kind.name
    :char_device | :block_device => "device"
  }
}

fn aligned(rows: [Row]) -> List<Text> {
  var id_width = 0, what_width = 0
  for row in rows {
    id_width = max(id_width, row.id.size)
    what_width = max(what_width, row.what.size)
  }

  rows.map(row => {
    id = row.id.pad_start(id_width)
    "{id}  {row.removed.pad_end(19)}  {row.what.pad_end(what_width)}  {row.path}"
  })
}
