// Works out which pieces of the trash a command line asks for.
import ./candidates { Candidates, had_path, has_new_path, has_version, lacks, may_hold, was_below }
import ./folders
import ./names { Name }
import ./periods { Period }
import ./pieces { Piece, brings_back }
import ./records { Number }
import ./report { Refusal, Report }
import ./trash { Deletion, Trash }

// A path as the user gave it, and the absolute paths that it may stand for.
pub data Asked { given: Text, spellings: List<List<Name>> }

// As a tree, link/ is both the link, which `put link/` trashes, and the folder that it leads to.
pub fn Asked.new(given: Str, reach: Reach) -> Asked {
  var spellings = folders.spellings(given)
  if reach is :tree and given.ends_with("/") {
    for path in folders.spellings("{given}.") { spellings.push_unique(path) }
  }

  Asked { given, spellings }
}

// With no numbers, a deletion may have any.
pub data Request { paths: List<Asked>, numbers: List<Number>, period: Period, reach: Reach }

// What a path stands for. In either case, it may have been trashed by itself or inside a folder.
pub type Reach =
  | newest  // its newest deletion
  | tree    // every deletion of it, and of what was below it

pub fn Request.spellings(self) -> List<List<Name>> { @paths.flat_map(path => path.spellings) }

fn Request.admits(self, deletion: Deletion) -> Bool {
  (@numbers.is_empty() or @numbers.has(deletion.number)) and @period.has(deletion.record.removed_at)
}

spec fn is_asked_for(deletion: Deletion, request: Request) -> Bool {
  removed_at = deletion.record.removed_at
  (request.period.start else removed_at) <= removed_at
    and not (request.period.end is some(end) and end <= removed_at)
    and (request.numbers.size == 0 or any number in request.numbers { number == deletion.number })
}

// Whether the piece had the path, or has it now through a renamed folder, and no deletion that's
// newer and was asked for still holds something that had it.
spec fn is_newest(trash: Trash, request: Request, asked: Asked, piece: Piece) -> Bool {
  (any path in asked.spellings {
    had_path(trash, piece, path) or has_new_path(trash, piece, path)
  })
    and every path in asked.spellings {
      every at, deletion in trash.deletions {
        if at < piece.deletion and is_asked_for(deletion, request) and may_hold(trash, at, path) {
          lacks(trash, at, path)
        }
      }
    }
}

// No deletion that was asked for still holds something that had the path.
spec fn has_no_version(trash: Trash, request: Request, asked: Asked) -> Bool {
  every path in asked.spellings {
    every at, deletion in trash.deletions {
      if is_asked_for(deletion, request) and may_hold(trash, at, path) { lacks(trash, at, path) }
    }
  }
}

spec fn is_covered(chosen: [Piece], wanted: Piece) -> Bool {
  any piece in chosen { brings_back(piece, wanted) }
}

// Whether `chosen` has each item that was at or below the path, and that part of each item above
// it.
spec fn has_whole_tree(trash: Trash, request: Request, path: [Name], chosen: [Piece]) -> Bool {
  every at, deletion in trash.deletions {
    if is_asked_for(deletion, request) {
      (if was_below(trash, Piece { deletion: at }, path) {
        is_covered(chosen, Piece { deletion: at })
      } else {
        true
      })
        and if may_hold(trash, at, path) {
          lacks(trash, at, path) or any part: Piece {
            part.deletion == at and had_path(trash, part, path) and is_covered(chosen, part)
          }
        }
    }
  }
}

// `Candidates.tree_of` has the claims on what a tree may take in.
spec fn is_in_tree(asked: Asked, piece: Piece) -> Bool {
  any Candidates.tree_of(_, path) returned tree { asked.spellings.has(path) and tree.has(piece) }
}

// Returns the pieces in the order to restore them. With no paths, that's all that it admits.
pub fn choose(trash: Trash, request: Request, edit report: Report) -> List<Piece> {
  // Nothing is chosen from outside the period, or with another ID than those that were given.
  claim if succeeds {
    every piece in result {
      piece.deletion < trash.deletions.size
        and is_asked_for(trash.deletions[piece.deletion], request)
    }
  }

  // Without paths, nothing that was asked for is left out.
  claim if succeeds and request.paths.is_empty() {
    every at, deletion in trash.deletions {
      if is_asked_for(deletion, request) {
        any piece in result { piece.deletion == at and piece.inner.is_empty() }
      }
    }
  }

  // A path chooses its newest version if it has any, and nothing else.
  claim if succeeds and request.reach is :newest and not request.paths.is_empty() {
    result.size <= request.paths.size
      and (every piece in result {
        any asked in request.paths { is_newest(trash, request, asked, piece) }
      })
      and every asked in request.paths {
        has_no_version(trash, request, asked) or any piece: Piece {
          is_newest(trash, request, asked, piece) and is_covered(result, piece)
        }
      }
  }

  // A tree chooses all that was at or below its path, and nothing from outside the tree.
  claim if succeeds and request.reach is :tree {
    every asked in request.paths {
      every path in asked.spellings { has_whole_tree(trash, request, path, result) }
    }
  }

  claim if succeeds and request.reach is :tree and not request.paths.is_empty() {
    every piece in result {
      any asked in request.paths { is_in_tree(asked, piece) }
    }
  }

  claim if succeeds {
    every at in 1..result.size { result[at - 1].deletion <= result[at].deletion }
  }

  for number in request.numbers {
    if not trash.deletions.any(deletion => deletion.number == number) {
      report.problems.push("nothing in the trash has the ID {number}")
    }
  }

  var admitted = List<Size>()
  for at, deletion in trash.deletions {
    if request.admits(deletion) { admitted.push(at) }
  }

  if request.paths.is_empty() { return admitted.map(at => Piece { deletion: at }) }

  prove every at in admitted {
    at < trash.deletions.size and is_asked_for(trash.deletions[at], request)
  }

  candidates = Candidates(trash, admitted)
  pieces.in_restoring_order(match request.reach {
    :newest => choose_newest(candidates, request, edit report)
    :tree => choose_trees(candidates, request, edit report)
  })
}

// Whether each of these IDs leads to no more than one of the chosen deletions.
spec fn is_one_for_each(trash: Trash, ids: [Number], chosen: [Piece]) -> Bool {
  every a in chosen {
    every b in chosen {
      number = trash.deletions[a.deletion].number
      if ids.has(number) and trash.deletions[b.deletion].number == number {
        a.deletion == b.deletion
      }
    }
  }
}

// Two cans can share an ID, if one was copied or filled elsewhere, or the index was lost. A listing
// shows both, but a restore by that ID is refused.
pub fn choose_to_restore(trash: Trash, request: Request, edit report: Report) -> List<Piece> {
  claim if succeeds { is_one_for_each(trash, request.numbers, result) }
  claim if succeeds {
    any choose(_, asked, _) returned chosen { asked == request and chosen == result }
  }

  chosen = choose(trash, request, edit report)
  if request.numbers.is_empty() { return chosen }

  var holders = Map<Number, Size>()
  for done, piece in chosen {
    invariant every each in chosen[..done] {
      holders.get(trash.deletions[each.deletion].number) == each.deletion
    }

    number = trash.number_of(piece)
    if holders.get(number) is some(other) and other != piece.deletion {
      fail Refusal { reason: "more than one deletion has the ID {number}, so give its path too" }
    }

    holders[number] = piece.deletion
  }

  chosen
}

spec fn has_just_what_is_asked_for(candidates: Candidates, request: Request) -> Bool {
  every at, deletion in candidates.trash.deletions {
    candidates.all.has(at) == is_asked_for(deletion, request)
  }
}

fn choose_newest(candidates: Candidates, request: Request, edit report: Report) -> List<Piece> {
  proved require has_just_what_is_asked_for(candidates, request)
  spec trash = candidates.trash
  claim if succeeds {
    result.size <= request.paths.size
      and (every piece in result {
        candidates.all.has(piece.deletion)
          and any asked in request.paths { is_newest(trash, request, asked, piece) }
      })
      and every asked in request.paths {
        has_no_version(trash, request, asked)
          or any piece in result { is_newest(trash, request, asked, piece) }
      }
  }

  var chosen = List<Piece>()
  for done, asked in request.paths {
    invariant every each in request.paths[..done] {
      has_no_version(trash, request, each)
        or any piece in chosen { is_newest(trash, request, each, piece) }
    }

    if newest_of(candidates, request, asked) is some(newest) {
      chosen.push(newest)
    } else if tree_of(candidates, request, asked).is_empty() {
      report.problems.push(no_match(asked))
    } else {
      report.problems.push(
        "{asked.given} isn't in the trash, but --tree restores what was below it"
      )
    }
  }

  chosen
}

fn newest_of(candidates: Candidates, request: Request, asked: Asked) -> Piece? {
  proved require has_just_what_is_asked_for(candidates, request)
  spec trash = candidates.trash
  claim if succeeds {
    if result is some(piece) {
      candidates.all.has(piece.deletion) and is_newest(trash, request, asked, piece)
    } else {
      has_no_version(trash, request, asked)
    }
  }

  var versions = List<Piece>()
  for done, path in asked.spellings {
    invariant every piece in versions {
      candidates.all.has(piece.deletion) and any each in asked.spellings {
        had_path(trash, piece, each) or has_new_path(trash, piece, each)
      }
    }

    invariant every each in asked.spellings[..done] {
      every at in candidates.all {
        if may_hold(trash, at, each) {
          lacks(trash, at, each) or any piece in versions { piece.deletion == at }
        }
      }
    }

    versions.append(candidates.versions_of(path))
  }

  versions.min_by(piece => piece.deletion)
}

fn choose_trees(candidates: Candidates, request: Request, edit report: Report) -> List<Piece> {
  proved require has_just_what_is_asked_for(candidates, request)
  spec trash = candidates.trash
  claim if succeeds {
    (every piece in result {
      candidates.all.has(piece.deletion) and any asked in request.paths { is_in_tree(asked, piece) }
    })
      and every asked in request.paths {
        every path in asked.spellings { has_whole_tree(trash, request, path, result) }
      }
  }

  var chosen = List<Piece>()
  for asked in request.paths {
    tree = tree_of(candidates, request, asked)
    if tree.is_empty() { report.problems.push(no_match(asked)) }
    chosen.append(tree)
  }

  chosen
}

fn tree_of(candidates: Candidates, request: Request, asked: Asked) -> List<Piece> {
  proved require has_just_what_is_asked_for(candidates, request)
  spec trash = candidates.trash
  claim if succeeds {
    (every piece in result {
      candidates.all.has(piece.deletion) and is_in_tree(asked, piece)
    }) and every path in asked.spellings { has_whole_tree(trash, request, path, result) }
  }

  var tree = List<Piece>()
  for path in asked.spellings { tree.append(candidates.tree_of(path)) }

  tree
}

fn no_match(asked: Asked) -> Text { "nothing in the trash matches {asked.given}" }
