// A rebuilt folder is a new one to the disk, but stands in for the old one to its user. So does one
// that the old one was merged into. A folder and all its stand-ins make up a lineage, and a restore
// treats them as one folder.
import json { Json }
import ./records { FolderId }

// `rebuilt` is the stand-in, however it became one.
pub data StandIn { rebuilt: FolderId, replaces: FolderId }

pub StandIn is Json { is_saved = true }

// `founders` gives each stand-in's original, and `members` each original's whole lineage.
pub type Lineages {
  founders: Map<FolderId, FolderId> = Map(),
  members: Map<FolderId, List<FolderId>> = Map(),
}

// Reads one StandIn from each line. A kill can leave part of a line, but only before the change
// that it describes, so that's skipped.
pub fn Lineages.new(saved: [u8]) -> Lineages {
  var lineages = Lineages {}
  for line in saved.split('\n') {
    if json.try_decode<StandIn>(line.utf8() else continue) is some(stand_in) {
      lineages.add(stand_in)
    }
  }

  lineages
}

// A folder that was merged into may have a lineage already, and then all of that joins.
pub fn Lineages.add(edit self, stand_in: StandIn) {
  founder = @founder(stand_in.replaces)
  for id in @kin(stand_in.rebuilt) {
    @founders[id] = founder
    @members.get_or_insert(founder, [founder]).push_unique(id)
  }
}

// The original that a folder stands in for, or else the folder itself.
pub fn Lineages.founder(self, id: FolderId) -> FolderId { @founders.get(id) else id }

// The folder, and then the rest of its lineage.
pub fn Lineages.kin(self, id: FolderId) -> List<FolderId> {
  members = @members.get(@founder(id)) else return [id]
  [id] + members.filter(member => member != id)
}

test "a stand-in for a stand-in is of the same lineage, and a torn line is skipped" {
  ids = List.filled_by(4, inode => FolderId.born(inode, 1))
  lines = [1, 2].map(at => json.encode(StandIn { rebuilt: ids[at], replaces: ids[at - 1] }))
  lineages = Lineages("{lines[0]}\n{lines[1].first_bytes(20)}\n{lines[1]}\n")
  expect lineages.kin(ids[1]) == [ids[1], ids[0], ids[2]]
  expect lineages.kin(ids[3]) == [ids[3]]
}

test "two folders that have the same stand-in are of one lineage" {
  ids = List.filled_by(3, inode => FolderId.born(inode, 1))
  var lineages = Lineages {}
  for old_one in ids[1..] { lineages.add(StandIn { rebuilt: ids[0], replaces: old_one }) }
  expect Set.of(lineages.kin(ids[each(0..3)])) == Set.of(ids)
}
