// The index is a file in the home can, and has what all of a user's cans share.
import io
import json { Json }
import ./folders
import ./names { Name }
import ./records { Number }
import ./report { Refusal }

// `tops` has each folder, apart from the home folder, where a can has been made.
data Index { last_number: Int = 0, tops: List<List<Name>> = [] }

Index is Json { is_saved = true }

fn index_path(home: [Name]) -> Path { "{folders.path_of(home + [folders.can_name()])}/index.json" }

fn decode(saved: [u8]?, path: Path) -> Index {
  json.decode_saved<Index>(saved else return Index {}) catch e {
    fail Refusal { reason: "{path} is damaged: {e}" }
  }
}

pub fn tops(home: [Name]) -> List<List<Name>> {
  path = index_path(home)
  saved = io.read(path) catch io.Error { reason: :missing, .. } { return [] }
  decode(saved, path).tops
}

// Notes that the can at `top` is in use, and reserves `count` numbers in a row, and returns the
// first. A number isn't used again after its item is restored, so an old listing never names the
// wrong item. They're all above `highest_in_can`, in case the index was lost.
pub fn reserve_numbers(home: [Name], top: [Name], count: Size, highest_in_can: Int) -> Number {
  claim never uses files except [io.update]

  var before = 0
  path = index_path(home)
  io.update(path, saved => {
    var index = decode(saved, path)
    if top != home { index.tops.push_unique(copy top) }
    before = max(index.last_number, highest_in_can)
    index.last_number = before.checked_add(count)
      else fail Refusal { reason: "no numbers are left" }
    json.encode(index).into_bytes()
  })

  before + 1
}
