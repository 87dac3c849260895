// Works out which deletions a command line asks for.
import ./folders
import ./names { Name }
import ./records { Number }
import ./report { Report }
import ./trash { Deletion, Trash }

// With no numbers, a deletion may have any.
pub data Request { paths: List<Text>, numbers: List<Number> }

fn Request.admits(self, deletion: Deletion) -> Bool {
  @numbers.is_empty() or @numbers.has(deletion.number)
}

// Returns positions in `trash.deletions`, with the newest first. A path stands for its newest
// deletion.
pub fn choose(trash: Trash, request: Request, edit report: Report) -> List<Size> {
  var admitted = List<Size>(), by_origin = Map<List<Name>, List<Size>>()
  for at, deletion in trash.deletions {
    if request.admits(deletion) {
      admitted.push(at)
      by_origin.get_or_insert(deletion.origin, []).push(at)
    }
  }

  for number in request.numbers {
    if not admitted.any(at => trash.deletions[at].number == number) {
      report.problems.push("nothing in the trash has the ID {number}")
    }
  }

  if request.paths.is_empty() { return admitted }

  var chosen = List<Size>()
  for given in request.paths {
    found = folders.spellings(given).flat_map(path => copy by_origin.get(path) else [])
    if found.min() is some(newest) {
      chosen.push(newest)
    } else {
      report.problems.push("nothing in the trash matches {given}")
    }
  }

  chosen.sort()
  chosen.dedup()
  chosen
}
