// Works out which pieces of the trash a command line asks for.
import ./candidates { Candidates }
import ./folders
import ./names { Name }
import ./periods { Period }
import ./pieces { Piece }
import ./records { Number }
import ./report { Report }
import ./trash { Deletion, Trash }

// A path as the user gave it, and the absolute paths that it may stand for.
pub data Asked { given: Text, spellings: List<List<Name>> }

pub fn Asked.new(given: Str) -> Asked { Asked { given, spellings: folders.spellings(given) } }

// With no numbers, a deletion may have any.
pub data Request { paths: List<Asked>, numbers: List<Number>, period: Period, reach: Reach }

// What a path stands for. In either case, it may have been trashed by itself or inside a folder.
pub type Reach =
  | newest  // its newest deletion
  | tree    // every deletion of it, and of what was below it

fn Request.admits(self, deletion: Deletion) -> Bool {
  (@numbers.is_empty() or @numbers.has(deletion.number)) and @period.has(deletion.record.removed_at)
}

spec fn is_asked_for(deletion: Deletion, request: Request) -> Bool {
  removed_at = deletion.record.removed_at
  (request.period.start else removed_at) <= removed_at
    and not (request.period.end is some(end) and end <= removed_at)
    and (request.numbers.size == 0 or any number in request.numbers { number == deletion.number })
}

// Returns the pieces in the order to restore them. With no paths, that's all that it admits.
pub fn choose(trash: Trash, request: Request, edit report: Report) -> List<Piece> {
  // Nothing is chosen from outside the period, or with another ID than those that were given.
  claim if succeeds {
    every piece in result {
      piece.deletion < trash.deletions.size
        and is_asked_for(trash.deletions[piece.deletion], request)
    }
  }

  // Without paths, nothing that was asked for is left out.
  claim if succeeds and request.paths.is_empty() {
    every at, deletion in trash.deletions {
      if is_asked_for(deletion, request) {
        any piece in result { piece.deletion == at and piece.inner.is_empty() }
      }
    }
  }

  claim if succeeds {
    every at in 1..result.size { result[at - 1].deletion <= result[at].deletion }
  }

  for number in request.numbers {
    if not trash.deletions.any(deletion => deletion.number == number) {
      report.problems.push("nothing in the trash has the ID {number}")
    }
  }

  var admitted = List<Size>()
  for at, deletion in trash.deletions {
    if request.admits(deletion) { admitted.push(at) }
  }

  if request.paths.is_empty() { return admitted.map(at => Piece { deletion: at }) }

  prove every at in admitted {
    at < trash.deletions.size and is_asked_for(trash.deletions[at], request)
  }

  candidates = Candidates(trash, admitted)
  var chosen = List<Piece>()
  for Asked { given, spellings } in request.paths {
    invariant every piece in chosen { admitted.has(piece.deletion) }

    if request.reach is :newest {
      var versions = List<Piece>()
      for path in spellings { versions.append(candidates.versions_of(path)) }
      if versions.min_by(piece => piece.deletion) is some(newest) {
        chosen.push(newest)
        continue
      }
    }

    var tree = List<Piece>()
    for path in spellings { tree.append(candidates.tree_of(path)) }
    if tree.is_empty() {
      report.problems.push("nothing in the trash matches {given}")
    } else if request.reach is :newest {
      report.problems.push("{given} isn't in the trash, but --tree restores what was below it")
    } else {
      chosen.append(tree)
    }
  }

  pieces.in_restoring_order(chosen)
}
