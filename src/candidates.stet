// Finds the deletions that belong to a path. That goes by their old paths, and also by their
// parents' identities, so that a user may give a renamed folder's old name or its new one.
import ./folders
import ./names { Name }
import ./pieces { Piece }
import ./records { FolderId }
import ./trash { Trash }

// A folder and its stand-ins, among all the cans' folders.
data Lineage { can: Size, founder: FolderId }

// `all` has positions in `trash.deletions`, in order, and `old_paths` has the absolute paths by
// which their records know each folder.
pub type Candidates {
  trash: read Trash,
  pub readonly all: [Size],
  by_origin: Map<List<Name>, List<Size>> = Map(),
  old_paths: Map<Lineage, Set<List<Name>>> = Map(),
}
  claim every _, positions in @by_origin {
    every at in positions { @all.has(at) }
  }

pub fn Candidates.new(trash: Trash, all: [Size]) -> Candidates {
  claim result.all == all

  var candidates = Candidates { trash, all }
  for at in all {
    deletion = trash.deletions[at]
    candidates.by_origin.get_or_insert(deletion.origin, []).push(at)
    top_size = trash.cans[deletion.can].top_path.size
    for depth, lineage in candidates.lineages_of(at) {
      old_path = copy deletion.origin[..top_size + depth + 1]
      candidates.old_paths.get_or_insert(lineage, Set()).add(old_path)
    }
  }

  candidates
}

fn Candidates.lineage(self, can: Size, id: FolderId) -> Lineage {
  Lineage { can, founder: @trash.lineages[can].founder(id) }
}

// Those of a deletion's parents from the top down, and then its own if it's a folder.
fn Candidates.lineages_of(self, at: Size) -> List<Lineage> {
  deletion = @trash.deletions[at]
  var ids = deletion.record.parents.map(parent => parent.id)
  if deletion.record.id is some(own) { ids.push(own) }
  ids.map(id => @lineage(deletion.can, id))
}

// Finds what had exactly this path, or the same place in a folder that has been renamed to be on
// it.
pub fn Candidates.versions_of(self, path: [Name]) -> List<Piece> {
  claim if succeeds {
    every piece in result { @all.has(piece.deletion) }
  }

  var found = @with_origin(path)
  for can_at, can in @trash.cans {
    below_top = path.strip_prefix(can.top_path) else continue
    for depth, name in below_top {
      id = folders.id_on(can.mount, can.top, below_top[..depth + 1], name) else break
      lineage = @lineage(can_at, id)
      for old_path in @old_paths.get(lineage) else continue {
        if old_path == path[..can.top_path.size + depth + 1] { continue }

        // Other folders may have had the old path too, even ones inside this one.
        versions = @with_origin(copy old_path + below_top[depth + 1..])
        old_depth = old_path.size - can.top_path.size - 1
        found.append(
          versions.filter(piece => @lineages_of(piece.deletion).get(old_depth) == lineage)
        )
      }
    }
  }

  found
}

// Finds the items that had this path, and the parts that had it in folders that were above it.
fn Candidates.with_origin(self, path: [Name]) -> List<Piece> {
  claim if succeeds {
    every piece in result { @all.has(piece.deletion) }
  }

  var found = List<Piece>()
  for size in 1..=path.size {
    for at in @by_origin.get(path[..size]) else continue {
      piece = Piece { deletion: at, inner: path[size..] }
      if @trash.has(piece) { found.push(piece) }
    }
  }

  found
}

// Finds the versions of a path, the items that were below it, and the items that were removed from
// any folder that's now in one of those or below the path.
pub fn Candidates.tree_of(self, path: [Name]) -> List<Piece> {
  claim if succeeds {
    every piece in result { @all.has(piece.deletion) }
  }

  var found = @versions_of(path), others = List<Size>()
  for at in @all {
    invariant every other in others { @all.has(other) }

    if @trash.deletions[at].origin.starts_with(path) {
      found.push(Piece { deletion: at })
    } else {
      others.push(at)
    }
  }

  if others.is_empty() { return found }

  var inside = Set.of(found.flat_map(piece => @folders_in(piece)))
  for can_at, can in @trash.cans {
    below_top = path.strip_prefix(can.top_path) else continue
    ids = folders.ids_in(can.mount, can.top, below_top, below_top.last() else continue)
    inside.extend(ids.map(id => @lineage(can_at, id)))
  }

  // An item is older than the deletion of its folder, so one pass from the newest finds them all.
  for at in others {
    if @lineages_of(at).any(lineage => inside.has(lineage)) {
      found.push(Piece { deletion: at })
      inside.extend(@folders_in(Piece { deletion: at }))
    }
  }

  found
}

fn Candidates.folders_in(self, piece: Piece) -> List<Lineage> {
  can = @trash.can_of(piece)
  ids = folders.ids_in(can.mount, can.items, @trash.path_in_can(piece), @trash.name_of(piece))
  ids.map(id => @lineage(@trash.deletions[piece.deletion].can, id))
}
