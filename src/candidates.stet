// Finds the deletions that belong to a path. That goes by their old paths, and also by their
// parents' identities, so that a user may give a renamed folder's old name or its new one.
import io
import ./folders
import ./names { Name }
import ./pieces { Piece }
import ./records { FolderId }
import ./trash { Deletion, Trash }

// A folder and its stand-ins, among all the cans' folders.
data Lineage { can: Size, founder: FolderId }

// `all` has positions in `trash.deletions`, in order, and `old_paths` has the absolute paths by
// which their records know each folder.
pub type Candidates {
  pub readonly trash: read Trash,
  pub readonly all: [Size],
  by_origin: Map<List<Name>, List<Size>>,
  old_paths: Map<Lineage, Set<List<Name>>>,
}
  claim every _, positions in @by_origin {
    every at in positions { @all.has(at) }
  }
  claim every origin, positions in @by_origin {
    every at in positions { had_path(@trash, Piece { deletion: at }, origin) }
  }
  claim every at in @all {
    at < @trash.deletions.size
      and @by_origin.get(@trash.deletions[at].origin) is some(positions)
      and positions.has(at)
  }

pub spec fn had_path(trash: Trash, piece: Piece, path: [Name]) -> Bool {
  piece.deletion < trash.deletions.size
    and trash.deletions[piece.deletion].origin + piece.inner == path
}

pub spec fn begins(path: [Name], start: [Name]) -> Bool {
  start.size <= path.size and path[..start.size] == start
}

// The lineage of the folder that a record names at this depth below its can's top, which may be the
// item itself.
spec fn founder_at(trash: Trash, deletion: Deletion, depth: Int) -> FolderId? {
  (lineages, parents) = (try trash.lineages.get(deletion.can), deletion.record.parents)
  lineages.founder(
    if depth == parents.size { try deletion.record.id } else { (try parents.get(depth)).id }
  )
}

// Whether `path` leads through the folder `id`, which is at `way` below `top`, to where the piece
// was in that folder.
spec fn leads_through(
  trash: Trash,
  piece: Piece,
  path: [Name],
  top: io.Folder,
  way: [Name],
  id: FolderId,
) -> Bool {
  deletion = trash.deletions.get(piece.deletion) else return false
  can = trash.cans.get(deletion.can) else return false
  lineages = trash.lineages.get(deletion.can) else return false
  if top.name != can.top.name or not begins(path, can.top_path + way) { return false }
  (old_path, rest) = (deletion.origin + piece.inner, path[can.top_path.size + way.size..])
  rest.size <= old_path.size
    and old_path[old_path.size - rest.size..] == rest
    and founder_at(trash, deletion, old_path.size - rest.size - can.top_path.size - 1)
      == lineages.founder(id)
}

// The disk has shown that one of the piece's folders is now on this path.
pub spec fn has_new_path(trash: Trash, piece: Piece, path: [Name]) -> Bool {
  any folders.id_on(_, top, way, _) returned some(id) {
    leads_through(trash, piece, path, top, way, id)
  }
}

// Whether the item had this path, or was a folder above it.
pub spec fn may_hold(trash: Trash, at: Size, path: [Name]) -> Bool {
  at < trash.deletions.size
    and trash.deletions[at].origin.size > 0
    and begins(path, trash.deletions[at].origin)
}

// The disk has shown that this item has nothing that had the path.
pub spec fn lacks(trash: Trash, at: Size, path: [Name]) -> Bool {
  any Trash.has(_, piece) returned false { piece.deletion == at and had_path(trash, piece, path) }
}

pub spec fn has_version(trash: Trash, found: [Piece], at: Size, path: [Name]) -> Bool {
  any piece in found { piece.deletion == at and had_path(trash, piece, path) }
}

// Whether the piece is a whole item, whose old path is this one or below it.
pub spec fn was_below(trash: Trash, piece: Piece, path: [Name]) -> Bool {
  piece.deletion < trash.deletions.size
    and piece.inner.is_empty()
    and begins(trash.deletions[piece.deletion].origin, path)
}

// Whether the item's record names a folder of this lineage.
spec fn names(trash: Trash, at: Size, lineage: Lineage) -> Bool {
  deletion = trash.deletions.get(at) else return false
  lineage.can == deletion.can and any depth in 0..=deletion.record.parents.size {
    founder_at(trash, deletion, depth) == lineage.founder
  }
}

// The disk has shown a folder of this lineage at or below `path`, or in a piece that was looked
// into.
spec fn is_in_tree(lineage: Lineage, path: [Name]) -> Bool {
  (any Candidates.live_folders_in(_, root) returned lineages {
    root == path and lineages.has(lineage)
  }) or any Candidates.folders_in(_, _) returned lineages { lineages.has(lineage) }
}

pub fn Candidates.new(trash: Trash, all: [Size]) -> Candidates {
  claim result.all == all and identical(result.trash, trash)

  var by_origin = Map<List<Name>, List<Size>>(), old_paths = Map<Lineage, Set<List<Name>>>()
  for done, at in all {
    invariant every origin, positions in by_origin {
      every each in positions {
        all.has(each) and had_path(trash, Piece { deletion: each }, origin)
      }
    }

    invariant every each in all[..done] {
      each < trash.deletions.size
        and by_origin.get(trash.deletions[each].origin) is some(positions)
        and positions.has(each)
    }

    deletion = trash.deletions[at]
    by_origin.get_or_insert(deletion.origin, []).push(at)
    top_size = trash.cans[deletion.can].top_path.size
    for depth, lineage in lineages_of(trash, at) {
      old_path = copy deletion.origin[..top_size + depth + 1]
      old_paths.get_or_insert(lineage, Set()).add(old_path)
    }
  }

  Candidates { trash, all, by_origin, old_paths }
}

fn lineage_of(trash: Trash, can: Size, id: FolderId) -> Lineage {
  Lineage { can, founder: trash.lineages[can].founder(id) }
}

// Those of a deletion's parents from the top down, and then its own if it's a folder.
fn lineages_of(trash: Trash, at: Size) -> List<Lineage> {
  claim every lineage in result { names(trash, at, lineage) }
  claim every depth, lineage in result {
    lineage.can == trash.deletions[at].can
      and founder_at(trash, trash.deletions[at], depth) == lineage.founder
  }

  deletion = trash.deletions[at]
  var ids = deletion.record.parents.map(parent => parent.id)
  if deletion.record.id is some(own) { ids.push(own) }
  ids.map(id => lineage_of(trash, deletion.can, id))
}

// Finds what had exactly this path, or the same place in a folder that has been renamed to be on
// it.
pub fn Candidates.versions_of(self, path: [Name]) -> List<Piece> {
  claim if succeeds {
    every piece in result { @all.has(piece.deletion) }
  }

  claim if succeeds {
    every at in @all {
      if may_hold(@trash, at, path) {
        has_version(@trash, result, at, path) or lacks(@trash, at, path)
      }
    }
  }

  claim if succeeds {
    every piece in result {
      had_path(@trash, piece, path) or has_new_path(@trash, piece, path)
    }
  }

  var found = @with_origin(path)
  for can_at, can in @trash.cans {
    below_top = path.strip_prefix(can.top_path) else continue
    for depth, name in below_top {
      id = folders.id_on(can.mount, can.top, below_top[..depth + 1], name) else break
      lineage = lineage_of(@trash, can_at, id)
      for old_path in @old_paths.get(lineage) else continue {
        if old_path == path[..can.top_path.size + depth + 1] { continue }

        // Other folders may have had the old path too, even ones inside this one.
        versions = @with_origin(copy old_path + below_top[depth + 1..])
        old_depth = old_path.size - can.top_path.size - 1
        found.append(
          versions.filter(piece => lineages_of(@trash, piece.deletion).get(old_depth) == lineage)
        )
      }
    }
  }

  found
}

// Finds the items that had this path, and the parts that had it in folders that were above it.
fn Candidates.with_origin(self, path: [Name]) -> List<Piece> {
  claim if succeeds {
    every piece in result { @all.has(piece.deletion) }
  }

  claim if succeeds {
    every at in @all {
      if may_hold(@trash, at, path) {
        has_version(@trash, result, at, path) or lacks(@trash, at, path)
      }
    }
  }

  claim if succeeds {
    every piece in result { had_path(@trash, piece, path) }
  }

  var found = List<Piece>()
  for size in 1..path.size + 1 {
    positions = @by_origin.get(path[..size]) else continue
    for done, at in positions {
      invariant every each in @all {
        if may_hold(@trash, each, path)
            and (@trash.deletions[each].origin.size < size or positions[..done].has(each)) {
          has_version(@trash, found, each, path) or lacks(@trash, each, path)
        }
      }

      piece = Piece { deletion: at, inner: path[size..] }
      if @trash.has(piece) { found.push(piece) }
    }
  }

  found
}

// Finds the versions of a path, the items that were below it, and the items that were removed from
// any folder that's now in one of those or below the path.
pub fn Candidates.tree_of(self, path: [Name]) -> List<Piece> {
  claim if succeeds {
    every piece in result { @all.has(piece.deletion) }
  }

  claim if succeeds {
    every at in @all {
      if may_hold(@trash, at, path) {
        has_version(@trash, result, at, path) or lacks(@trash, at, path)
      }
    }
  }

  claim if succeeds {
    every at in @all {
      if was_below(@trash, Piece { deletion: at }, path) { result.has(Piece { deletion: at }) }
    }
  }

  claim if succeeds {
    every piece in result {
      had_path(@trash, piece, path)
        or has_new_path(@trash, piece, path)
        or was_below(@trash, piece, path)
        or (piece.inner.is_empty() and any lineage: Lineage {
          names(@trash, piece.deletion, lineage) and is_in_tree(lineage, path)
        })
    }
  }

  claim if succeeds {
    every Candidates.folders_in(_, piece) returned _ { result.has(piece) }
  }

  var found = @versions_of(path), others = List<Size>()
  for at in @all {
    if @trash.deletions[at].origin.starts_with(path) {
      found.push(Piece { deletion: at })
    } else {
      others.push(at)
    }
  }

  if others.is_empty() { return found }

  var inside = Set.of(@live_folders_in(path))
  for piece in found {
    invariant every Candidates.folders_in(_, each) returned _ { found.has(each) }

    inside.extend(@folders_in(piece))
  }

  // An item is older than the deletion of its folder, so one pass from the newest finds them all.
  for at in others {
    invariant every lineage in inside { is_in_tree(lineage, path) }

    if lineages_of(@trash, at).any(lineage => inside.has(lineage)) {
      found.push(Piece { deletion: at })
      inside.extend(@folders_in(Piece { deletion: at }))
    }
  }

  found
}

// The folders that are at this path or below it, outside the trash.
fn Candidates.live_folders_in(self, path: [Name]) -> List<Lineage> {
  var lineages = List<Lineage>()
  for can_at, can in @trash.cans {
    below_top = path.strip_prefix(can.top_path) else continue
    ids = folders.ids_in(can.mount, can.top, below_top, below_top.last() else continue)
    lineages.append(ids.map(id => lineage_of(@trash, can_at, id)))
  }

  lineages
}

fn Candidates.folders_in(self, piece: Piece) -> List<Lineage> {
  can = @trash.can_of(piece)
  ids = folders.ids_in(can.mount, can.items, @trash.path_in_can(piece), @trash.name_of(piece))
  ids.map(id => lineage_of(@trash, @trash.deletions[piece.deletion].can, id))
}
