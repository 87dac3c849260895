// What's saved about each deletion: where the item was, and when it was removed.
import json { Json }
import ./names { Name }

// Tells deletions apart. Numbers rise in the order of deletion, whatever the clock does.
pub type Number = Int where it >= 1

// Recognizes a folder within its file system. An inode's number isn't enough, since the next new
// folder often gets that of one that was just removed. So it goes with the time of birth, or where
// the disk doesn't keep that, with the folder's name.
pub type FolderId = born(inode: Int, nanoseconds: Int) | named(inode: Int, name: Name)

// A folder that was above an item, with all that it takes to find it again or to rebuild it.
pub data Parent { name: Name, id: FolderId, mode: Mode, user: OwnerId, group: OwnerId }

pub type Mode = Int where 0 <= it <= 0o7777
pub type OwnerId = Int where 0 <= it < 0xffff_ffff

// `parents` begins just below the folder that holds the trash, and ends with the item's own. `id`
// is there if the item is a folder that could be read.
pub data Record { removed_at: Moment, parents: List<Parent>, name: Name, id: FolderId? }

pub Record is Json { is_saved = true }

// The old paths of the item's folder and of the item, from the folder that holds the trash.
pub fn Record.folder(self) -> List<Name> { @parents.map(parent => parent.name) }

pub fn Record.path(self) -> List<Name> { @folder() + [@name] }

test "a record can't name a place outside its folder" {
  saved = `{"removed_at":"2027-01-06T13:00:00Z","parents":[],"name":"NAME"}`
  expect json.try_decode<Record>(saved) is not none
  expect json.try_decode<Record>(saved.replace("NAME", each("..", ".", "", "a/b"))) is none
}
