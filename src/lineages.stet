// A rebuilt folder is a new one to the disk, but stands in for the old one to its user. So does one
// that the old one was merged into. A folder and all its stand-ins make up a lineage, and a restore
// treats them as one folder. But two that are both outside the trash are two folders to the user,
// so the one that came out last parts from the lineage.
import json { Json }
import ./records { FolderId }

// `rebuilt` is the stand-in, however it became one.
pub data StandIn { rebuilt: FolderId, replaces: FolderId }

pub StandIn is Json { is_saved = true }

pub data Parting { parted: FolderId }

pub Parting is Json { is_saved = true }

// `founders` gives each stand-in's original, and `members` each original's whole lineage.
pub type Lineages {
  founders: Map<FolderId, FolderId> = Map(),
  members: Map<FolderId, List<FolderId>> = Map(),
}

// Reads a StandIn or a Parting from each line. A kill can leave part of a line, which is skipped.
pub fn Lineages.new(saved: [u8]) -> Lineages {
  var lineages = Lineages {}
  for line in saved.split('\n') {
    text = line.utf8() else continue
    if json.try_decode<StandIn>(text) is some(stand_in) {
      lineages.add(stand_in)
    } else if json.try_decode<Parting>(text) is some(parting) {
      lineages.remove(parting.parted)
    }
  }

  lineages
}

// A folder that was merged into may have a lineage already, and then all of that joins.
pub fn Lineages.add(edit self, stand_in: StandIn) {
  founder = @founder(stand_in.replaces)
  for id in @kin(stand_in.rebuilt) {
    @founders[id] = founder
    @members.get_or_insert(founder, [founder]).push_unique(id)
  }
}

// The rest of the folder's lineage stays together.
pub fn Lineages.remove(edit self, id: FolderId) {
  kin = @kin(id)
  for member in kin {
    _ = @founders.swap_remove(member)
    _ = @members.swap_remove(member)
  }

  for at in 2..kin.size { @add(StandIn { rebuilt: kin[at], replaces: kin[1] }) }
}

pub fn Lineages.is_empty(self) -> Bool { @founders.is_empty() }

// The original that a folder stands in for, or else the folder itself.
pub fn Lineages.founder(self, id: FolderId) -> FolderId { @founders.get(id) else id }

// The folder, and then the rest of its lineage.
pub fn Lineages.kin(self, id: FolderId) -> List<FolderId> {
  members = @members.get(@founder(id)) else return [id]
  [id] + members.filter(member => member != id)
}

test "a stand-in for a stand-in is of the same lineage, and a torn line is skipped" {
  ids = List.filled_by(4, inode => FolderId.born(inode, 1))
  lines = [1, 2].map(at => json.encode(StandIn { rebuilt: ids[at], replaces: ids[at - 1] }))
  lineages = Lineages("{lines[0]}\n{lines[1].first_bytes(20)}\n{lines[1]}\n")
  expect lineages.kin(ids[1]) == [ids[1], ids[0], ids[2]]
  expect lineages.kin(ids[3]) == [ids[3]]
}

test "two folders that have the same stand-in are of one lineage" {
  ids = List.filled_by(3, inode => FolderId.born(inode, 1))
  var lineages = Lineages {}
  for old_one in ids[1..] { lineages.add(StandIn { rebuilt: ids[0], replaces: old_one }) }
  expect Set.of(lineages.kin(ids[each(0..3)])) == Set.of(ids)
}

test "a folder that parts from its lineage leaves the rest together" {
  ids = List.filled_by(3, inode => FolderId.born(inode, 1))
  parted = each(ids)
  lines = [0, 2].map(at => json.encode(StandIn { rebuilt: ids[1], replaces: ids[at] }))
  lineages = Lineages("{lines[0]}\n{lines[1]}\n{json.encode(Parting { parted })}\n")
  rest = ids.filter(id => id != parted)
  expect lineages.kin(parted) == [parted]
  expect rest.all(id => Set.of(lineages.kin(id)) == Set.of(rest))
}
