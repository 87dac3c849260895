// Works out which pieces of the trash a command line asks for.
import ./folders
import ./names { Name }
import ./periods { Period }
import ./pieces { Piece }
import ./records { Number }
import ./report { Report }
import ./trash { Deletion, Trash }

// A path as the user gave it, and the absolute paths that it may stand for.
pub data Asked { given: Text, spellings: List<List<Name>> }

pub fn Asked.new(given: Str) -> Asked { Asked { given, spellings: folders.spellings(given) } }

// With no numbers, a deletion may have any.
pub data Request { paths: List<Asked>, numbers: List<Number>, period: Period, reach: Reach }

// What a path stands for. In either case, it may have been trashed by itself or inside a folder.
pub type Reach =
  | newest  // its newest deletion
  | tree    // every deletion of it, and of what was below it

fn Request.admits(self, deletion: Deletion) -> Bool {
  (@numbers.is_empty() or @numbers.has(deletion.number)) and @period.has(deletion.record.removed_at)
}

// Returns the pieces in the order to restore them. With no paths, that's all that it admits.
pub fn choose(trash: Trash, request: Request, edit report: Report) -> List<Piece> {
  candidates = Candidates(trash, request)
  for number in request.numbers {
    if not trash.deletions.any(deletion => deletion.number == number) {
      report.problems.push("nothing in the trash has the ID {number}")
    }
  }

  if request.paths.is_empty() { return candidates.all.map(at => Piece { deletion: at }) }

  var chosen = List<Piece>()
  for Asked { given, spellings } in request.paths {
    versions = spellings.flat_map(path => candidates.versions_of(path))
    if request.reach is :newest and versions.min_by(piece => piece.deletion) is some(newest) {
      chosen.push(newest)
      continue
    }

    tree = versions + spellings.flat_map(path => candidates.below(path))
    if tree.is_empty() {
      report.problems.push("nothing in the trash matches {given}")
    } else if request.reach is :newest {
      report.problems.push("{given} isn't in the trash, but --tree restores what was below it")
    } else {
      chosen.append(tree)
    }
  }

  pieces.in_restoring_order(chosen)
}

// The deletions that a request admits, as positions in `trash.deletions`.
type Candidates { trash: read Trash, all: List<Size>, by_origin: Map<List<Name>, List<Size>> }

fn Candidates.new(trash: Trash, request: Request) -> Candidates {
  var all = List<Size>(), by_origin = Map<List<Name>, List<Size>>()
  for at, deletion in trash.deletions {
    if request.admits(deletion) {
      all.push(at)
      by_origin.get_or_insert(deletion.origin, []).push(at)
    }
  }

  Candidates { trash, all, by_origin }
}

// Finds what had exactly this path: items, and parts of folders that were above it.
fn Candidates.versions_of(self, path: [Name]) -> List<Piece> {
  var found = List<Piece>()
  for size in 1..=path.size {
    for at in @by_origin.get(path[..size]) else continue {
      piece = Piece { deletion: at, inner: path[size..] }
      if @trash.has(piece) { found.push(piece) }
    }
  }

  found
}

// Finds the items that were anywhere below this path.
fn Candidates.below(self, path: [Name]) -> List<Piece> {
  @all.filter(at => @trash.deletions[at].origin.starts_with(path)).map(at => Piece { deletion: at })
}
