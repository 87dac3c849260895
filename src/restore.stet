// trash restore: moves items back out of the trash.
import io
import unix { Process }
import ./atlas { Atlas, Spot }
import ./cans { Can }
import ./choosing { Request }
import ./folders
import ./lineages { Parting, StandIn }
import ./names { Name }
import ./pieces { Piece, brings_back }
import ./records { FolderId, Parent }
import ./report { Refusal, Report }
import ./trash { Trash }

// Restores the pieces in the order given. One that can't be restored stays in the trash. With
// `merges`, a folder may be merged into any folder that has its name, and not only into its
// stand-in.
pub fn restore(trash: Trash, chosen: [Piece], merges: Bool, edit report: Report) {
  // Nothing leaves the trash but the pieces, or what's inside them.
  claim never uses io.Folder.rename_new except [cans.Can.take_out, cans.Can.rebuild]
  claim never uses cans.Can.take_out except [Restorer.move_out]
  claim before Restorer.move_out(_, moved, _) {
    any piece in chosen { brings_back(piece, moved) }
  }

  for can_at, of_can in chosen.group_by(piece => trash.deletions[piece.deletion].can) {
    can = trash.cans[can_at]
    var restorer = Restorer {
      trash,
      can,
      can_at,
      merges,
      parents: trash.parent_ids(can_at),
      atlas: atlas_of(trash, can_at),
    }

    restorer.restore_all(of_can, edit report)
    can.sync_moves_out(restorer.entered.keys(), restorer.left.keys())
    can.remove_unused_records()
  }
}

// Restores what was chosen for a tree or a period, and then goes on to any can that came back with
// it.
pub fn restore_tree(
  take opened: Trash,
  request: Request,
  chosen: [Piece],
  merges: Bool,
  edit report: Report,
) {
  var trash = opened, wanted = copy chosen
  while not wanted.is_empty() {
    restore_in_rounds(edit trash, request, wanted, merges, edit report)
    trash.move_on(request.spellings(), edit report)
    wanted = choose_again(trash, request)
  }
}

fn choose_again(trash: Trash, request: Request) -> List<Piece> {
  var repeated = Report {}  // What's wrong with the request has been said already.
  choosing.choose_to_restore(trash, request, edit repeated)
}

// A folder that comes back may give a home to a piece that had to stay, or bring more deletions
// into the tree. So this chooses and restores again, until a round changes nothing. The problems
// are those of that last round, which has tried all that's left.
fn restore_in_rounds(
  edit trash: Trash,
  request: Request,
  chosen: [Piece],
  merges: Bool,
  edit report: Report,
) {
  var wanted = copy chosen
  first_problem = report.problems.size
  loop {
    printed = report.lines.size
    report.problems.truncate(first_problem)
    restore(trash, wanted, merges, edit report)
    if report.lines.size == printed { return }

    trash.reread_lineages()
    wanted = pieces.in_restoring_order(wanted + choose_again(trash, request))
    wanted.retain(piece => trash.has(piece))
  }
}

// Restores a piece to a new path, in a folder that exists, for when its old name is taken.
pub fn restore_as(trash: Trash, piece: Piece, given: Str, edit report: Report) {
  (folder_text, name) = names.split_last(given)
    else fail Refusal { reason: "--as takes the whole new path, with a name at its end" }
  folder = folders.resolve(folder_text)
  path = folder + [name]
  if path.has(folders.can_name()) { fail Refusal { reason: "{given} is part of the trash" } }

  can = trash.can_of(piece)
  into = io.Folder.open_to_edit(folders.path_of(folder))
  folders.sync_way(folder, can.top_path)
  can.take_out(names.relative(trash.path_in_can(piece)), into, name)
  report.lines.push("restored {names.absolute(path)}")
  into.sync()
  can.sync_moves_out([], [folder_in_can(trash, piece)])
  var atlas = atlas_of(trash, trash.deletions[piece.deletion].can)
  part_from_live_kin(can, edit atlas, into, [name], edit report)
  can.remove_unused_records()
}

fn atlas_of(trash: Trash, can_at: Size) -> Atlas {
  Atlas(trash.cans[can_at], trash.lineages[can_at], trash.item_names(can_at))
}

// What's at `path` below `start` has just left the trash. A folder in it whose stand-in, or whose
// original, is outside already must never be taken for that one again.
fn part_from_live_kin(
  can: Can,
  edit atlas: Atlas,
  start: io.Folder,
  path: [Name],
  edit report: Report,
) {
  if atlas.lineages.is_empty() { return }
  {
    for id in folders.ids_in(can.mount, start, path, path[path.size - 1]) {
      if not atlas.has_live_kin(id) { continue }
      can.save_parting(Parting { parted: id })
      atlas.lineages.remove(id)
    }
  } catch e {
    report.problems.push("a restored folder may still be taken for its stand-in: {e}")
  }
}

fn folder_in_can(trash: Trash, piece: Piece) -> Text {
  names.relative(trash.path_in_can(piece)[..piece.inner.size])
}

// One restore's work in one can. `parents` has each folder that was above one of the can's items,
// `entered` and `left` have the folders that have yet to be synced, and `stayed` has the pieces
// that couldn't be restored.
type Restorer {
  trash: read Trash,
  can: read Can,
  can_at: Size,
  merges: Bool,
  parents: Set<FolderId>,
  atlas: Atlas,
  entered: Set<Text> = Set(),
  left: Set<Text> = Set(),
  stayed: Set<Piece> = Set(),
  settled: Set<Spot> = Set(),           // the folders whose own subfolders are known to be durable
  merged_items: Set<FolderId> = Set(),  // the whole deletions that were handed over
}

// The moves are in the order given, so that the newest deletion of a path gets its name. The lines
// are too, except that those for an item whose two nearest parents were both merged come last, with
// those for what was below it.
fn Restorer.restore_all(edit self, pieces: [Piece], edit report: Report) {
  var last_lines = List<Text>(), printed_last = Set<FolderId>()
  for piece in pieces {
    start = report.lines.size
    @restore(piece, none, edit report)
    record = @trash.deletions[piece.deletion].record
    if record.parents.last_items(2).count(parent => @merged_items.has(parent.id)) == 2
        or record.parents.any(parent => printed_last.has(parent.id)) {
      last_lines.append(report.lines.split_off(start))
      if record.id is some(id) { printed_last.add(id) }
    }
  }

  report.lines.append(last_lines)
}

// `into` is the folder for the piece, if that's known already.
fn Restorer.restore(edit self, piece: Piece, into: Spot?, edit report: Report) {
  claim before Restorer.move_out(_, moved, _) { brings_back(piece, moved) }

  @bring_back(piece, into, edit report) catch e {
    @stayed.add(piece)
    shown = names.absolute(@trash.origin_of(piece))
    report.problems.push("{shown} (ID {@trash.number_of(piece)}) stays in the trash: {e}")
  }
}

fn Restorer.bring_back(edit self, piece: Piece, into: Spot?, edit report: Report) {
  claim before Restorer.move_out(_, moved, _) { brings_back(piece, moved) }

  if @stand_in_for(piece) is some(stand_in) { return @merge(piece, stand_in, edit report) }

  folder = into else @reach_parent(piece, edit report)
  name = @trash.name_of(piece)
  path = @atlas.path(folder) + [name]
  @move_out(piece, path) catch io.Error { reason: :exists, .. } {
    return @meet_occupant(piece, folder, path, edit report)
  }

  @atlas.look(folder, name)
  @entered.add(names.relative(@atlas.path(folder)))
  @left.add(folder_in_can(@trash, piece))
  report.lines.push("restored {@shown(path)}")
  part_from_live_kin(@can, edit @atlas, @can.top, path, edit report)
}

fn Restorer.move_out(self, piece: Piece, path: [Name]) {
  claim before cans.Can.take_out(_, from, _, _) {
    from == names.relative(@trash.path_in_can(piece))
  }

  @can.take_out(@source(piece), @can.top, names.relative(path))
}

// Finds the folder that stands in for this piece, if there is one outside the trash.
fn Restorer.stand_in_for(edit self, piece: Piece) -> Spot? {
  if not @is_folder(piece) { return none }

  // A folder that its owner can't read may still be moved.
  way = @trash.way_through(piece) catch io.Error { reason: :denied, .. } { return none }
  if @atlas.lineages.kin(way[way.size - 1].id).size == 1 { return none }
  if @atlas.find(way) is :live(spot) { spot } else { none }
}

// The piece's name is taken, by what's at `path`.
fn Restorer.meet_occupant(
  edit self,
  piece: Piece,
  folder: Spot,
  path: [Name],
  edit report: Report,
) {
  claim before Restorer.move_out(_, moved, _) { brings_back(piece, moved) }

  if not @is_folder(piece) or @can.top.stat(names.relative(path))?.kind != :folder {
    fail Refusal { reason: "{@shown(path)} exists" }
  }

  if not @merges {
    fail Refusal { reason: "{@shown(path)} is another folder, which --merge fills" }
  }

  way = @trash.way_through(piece)
  @merge(piece, @enter(folder, way[way.size - 1], edit report), edit report)
}

// Restores a trashed folder's entries one by one, into a folder that's already there.
fn Restorer.merge(edit self, piece: Piece, into: Spot, edit report: Report) {
  claim before Restorer.move_out(_, moved, _) { brings_back(piece, moved) }

  for name in @can.items.list_names(@source(piece)) {
    @restore(Piece { ..piece, inner: copy piece.inner + [name] }, into, edit report)
  }

  path = @atlas.path(into)
  @hand_over(piece, into)
  if @can.drop_if_emptied(@source(piece), names.relative(path)) {
    report.lines.push("restored {@shown(path)}")
  }
}

// A folder that a merge has emptied is about to be dropped. If items were removed from it earlier,
// or it has kin, they now belong in the folder that took its entries, so that one becomes its
// stand-in.
fn Restorer.hand_over(edit self, piece: Piece, into: Spot) {
  :folder(heir) = into else panic("a merge is into a folder below the top")
  own = folders.describe(@can.items, @trash.path_in_can(piece), @trash.name_of(piece)).id
  kin = @atlas.lineages.kin(own)
  if kin.has(heir) or (kin.size == 1 and not @parents.has(own)) { return }
  if not @can.items.list_names(@source(piece)).is_empty() { return }

  stand_in = StandIn { rebuilt: heir, replaces: own }
  @can.save_stand_in(stand_in)
  @atlas.lineages.add(stand_in)
  if piece.inner.is_empty() { @merged_items.add(own) }
}

// Returns the folder that the piece belongs in. It climbs the piece's old parents until it finds
// one that's still outside the trash, wherever that is now, and then rebuilds the rest on the way
// down.
fn Restorer.reach_parent(edit self, piece: Piece, edit report: Report) -> Spot {
  var way = @trash.parents_of(piece), depth = way.size, newest = piece.deletion
  loop {
    match @atlas.find(way[..depth]) {
      :live(start) => {
        var here = start
        for parent in way[depth..] { here = @enter(here, parent, edit report) }
        return here
      }
      :trashed(path)
          if @trash.piece_at(@can_at, path) is some(holder) and holder.deletion < newest => {
        // A later deletion knows more about where this parent was, and by what name.
        @refuse_if_stayed(holder)
        later_way = @trash.way_through(holder)
        (way, depth, newest) = (later_way + way[depth..], later_way.size - 1, holder.deletion)
      }
      :trashed(_) | :gone => depth -= 1
    }
  }
}

// If a folder couldn't come back, its name is probably another tree's now, which its old entries
// mustn't be mixed into.
fn Restorer.refuse_if_stayed(self, folder: Piece) {
  for size in 0..=folder.inner.size {
    if @stayed.has(Piece { ..folder, inner: copy folder.inner[..size] }) {
      fail Refusal { reason: "so does its folder (ID {@trash.number_of(folder)})" }
    }
  }
}

// Returns the folder that has this parent's name in `above`, and rebuilds it if the name is free.
fn Restorer.enter(edit self, above: Spot, parent: Parent, edit report: Report) -> Spot {
  path = @atlas.path(above) + [parent.name]
  if not @can.top.exists(names.relative(path)) {
    @atlas.lineages.add(@can.rebuild(parent, names.relative(path)))
    report.lines.push("rebuilt {@shown(path)}")
  } else if not @settled.has(above) {
    // Another program may have only just made it, and a power cut would lose it with the item.
    @can.top.sync(names.relative(@atlas.path(above)))
    @settled.add(above)
  }

  // In a place such as /tmp, anyone could have taken the name, to be handed the item.
  found = folders.describe(@can.top, path, parent.name)
  if found.user != parent.user and found.user != Process.user() {
    fail Refusal { reason: "{@shown(path)} belongs to another user now" }
  }

  @atlas.note(found.id, above, parent.name)
}

fn Restorer.shown(self, path: [Name]) -> Text { names.absolute(@can.top_path + path) }

fn Restorer.source(self, piece: Piece) -> Text { names.relative(@trash.path_in_can(piece)) }

fn Restorer.is_folder(self, piece: Piece) -> Bool {
  @can.items.stat(@source(piece))?.kind == :folder
}
