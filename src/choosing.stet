// Works out which pieces of the trash a command line asks for.
import ./candidates { Candidates }
import ./folders
import ./names { Name }
import ./periods { Period }
import ./pieces { Piece }
import ./records { Number }
import ./report { Report }
import ./trash { Deletion, Trash }

// A path as the user gave it, and the absolute paths that it may stand for.
pub data Asked { given: Text, spellings: List<List<Name>> }

pub fn Asked.new(given: Str) -> Asked { Asked { given, spellings: folders.spellings(given) } }

// With no numbers, a deletion may have any.
pub data Request { paths: List<Asked>, numbers: List<Number>, period: Period, reach: Reach }

// What a path stands for. In either case, it may have been trashed by itself or inside a folder.
pub type Reach =
  | newest  // its newest deletion
  | tree    // every deletion of it, and of what was below it

fn Request.admits(self, deletion: Deletion) -> Bool {
  (@numbers.is_empty() or @numbers.has(deletion.number)) and @period.has(deletion.record.removed_at)
}

// Returns the pieces in the order to restore them. With no paths, that's all that it admits.
pub fn choose(trash: Trash, request: Request, edit report: Report) -> List<Piece> {
  for number in request.numbers {
    if not trash.deletions.any(deletion => deletion.number == number) {
      report.problems.push("nothing in the trash has the ID {number}")
    }
  }

  var admitted = List<Size>()
  for at, deletion in trash.deletions {
    if request.admits(deletion) { admitted.push(at) }
  }

  if request.paths.is_empty() { return admitted.map(at => Piece { deletion: at }) }

  candidates = Candidates(trash, admitted)
  var chosen = List<Piece>()
  for Asked { given, spellings } in request.paths {
    if request.reach is :newest {
      versions = spellings.flat_map(path => candidates.versions_of(path))
      if versions.min_by(piece => piece.deletion) is some(newest) {
        chosen.push(newest)
        continue
      }
    }

    tree = spellings.flat_map(path => candidates.tree_of(path))
    if tree.is_empty() {
      report.problems.push("nothing in the trash matches {given}")
    } else if request.reach is :newest {
      report.problems.push("{given} isn't in the trash, but --tree restores what was below it")
    } else {
      chosen.append(tree)
    }
  }

  pieces.in_restoring_order(chosen)
}
