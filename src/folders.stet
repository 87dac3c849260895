// Finds and describes folders on the disk.
import file_details
import io
import system
import unix { FileInfo, Process }
import ./names { Name }
import ./records { FolderId, Parent }
import ./report { Refusal }

// The user may trash anything, and a record says where it goes back, so data has to choose paths.
pub fn path_of(path: [Name]) -> Path { system.any_path(names.absolute(path)) }

// Returns the absolute path of what `text` leads to, with no links in it.
pub fn resolve(text: Str) -> List<Name> { names.follow([], io.real_path(system.any_path(text))) }

// Several users may share a folder such as /tmp, so each has a can of their own there.
pub fn can_name() -> Name { ".tree-trash-{Process.user()}" }

fn home_as_given() -> Text {
  given = Env.get("HOME") else fail Refusal { reason: "HOME isn't set" }
  if not given.starts_with("/") { fail Refusal { reason: "HOME isn't an absolute path" } }
  "{given}"
}

pub fn home() -> List<Name> { resolve(home_as_given()) }

const max_links = 40  // Linux follows no more than this in one path.

// Each folder and link that the system goes through to get from HOME to the home folder.
pub fn way_home() -> List<List<Name>> {
  var way = List<List<Name>>(), here = List<Name>(), rest = some(home_as_given()), links = 0
  while copy rest is some(text) {
    (word, after) = text.cut('/')
    rest = after.map(each => Text(each))
    if word == ".." { _ = here.pop() }
    entry = copy here + [Name.of(word) else continue]
    way.push(entry)
    if io.stat_no_follow(path_of(entry))?.kind != :link {
      here = entry
      continue
    }

    links += 1
    if links > max_links { fail io.error(path_of(entry), :link) }
    target = system.decode_file_name(file_details.link_target(path_of(entry)))
    if target.starts_with("/") { here.clear() }
    rest = "{target}/{after else ""}"
  }

  way
}

// Returns the absolute paths that `text` may stand for, when part of it may not exist any more. One
// has the links resolved in the folders that do exist. The other is as it's spelled, since a link
// may have taken a folder's name, but after a link only the system can say what `..` means.
pub fn spellings(text: Str) -> List<List<Name>> {
  whole = if text.starts_with("/") {
    Text(text)
  } else {
    "{names.absolute(working_folder())}/{text}"
  }

  resolved = if names.split_last(whole) is some((folder, last)) {
    resolve_what_exists(folder) + [last]
  } else {
    resolve_what_exists(whole)
  }

  spelled = names.follow([], whole)
  if resolved == spelled or text.split('/').has("..") { [resolved] } else { [resolved, spelled] }
}

fn resolve_what_exists(text: Str) -> List<Name> {
  var start = text
  while not start.is_empty() {
    found = resolve(start) catch io.Error {
      reason: :missing | :not_folder | :denied | :invalid,
      ..,
    } {
      start = start.cut_last('/').0
      continue
    }

    return names.follow(found, ".{text[start.size..]}")
  }

  names.follow([], text)
}

// Someone who has trashed the folder that they're in is now inside a can, but still means the old
// path, which their shell remembers.
pub fn working_folder() -> List<Name> {
  actual = some(resolve(".")) catch io.Error { reason: :missing, .. } { none }
  if actual is some(path) and not path.has(can_name()) { return path }
  if Env.get("PWD") is some(text) and text.starts_with("/") { return names.follow([], text) }
  actual else []
}

// Makes the way to a folder durable, from where it leaves the way to `settled`. A power cut could
// otherwise lose a folder that was only just made, along with whatever was moved into it.
pub fn sync_way(path: [Name], settled: [Name]) {
  for size in 0..path.size {
    if settled.starts_with(path[..=size]) { continue }
    io.Folder.open_to_read(path_of(path[..size])).sync() catch io.Error { reason: :denied, .. } {}
  }
}

// An entry can only be moved within one of these. The device alone would miss a bind mount, and the
// mount's number alone would miss a Btrfs subvolume.
pub data Mount { device: Int, number: Int? }

pub fn mount_of(folder: io.Folder) -> Mount {
  Mount { device: file_details.metadata_of(folder).device, number: identity_of(folder)?.mount }
}

fn identity_of(folder: io.Folder) -> unix.FileIdentity? {
  match FileInfo.id_of(folder.handle) {
    :ok(identity) => identity
    :unsupported => none
    :failed(reason) => fail folder.error("", reason)
  }
}

// This is a port because the tests' disk keeps no times of birth.
pub port Births {
  // When a folder was made, in nanoseconds, or none if its disk doesn't say.
  of(folder: io.Folder) -> Int? fails io.Error
}

data DiskBirths {}

DiskBirths is Births {
  fn of(self, folder: io.Folder) -> Int? { identity_of(folder)?.created }
}

default Births = DiskBirths {}

// `name` is the one that the folder has outside the trash.
pub fn id_of(folder: io.Folder, name: Name) -> FolderId {
  inode = file_details.metadata_of(folder).inode
  if Births.of(folder) is some(birth) and birth != 0 {
    :born(inode, birth)
  } else {
    :named(inode, name)
  }
}

// With an ACL, the group's bits are a mask for its entries, and may be more than the group has.
pub fn has_acl(folder: io.Folder) -> Bool {
  FileInfo.get_attribute(folder.handle, "system.posix_acl_access") is :ok(_)
}

// Describes the folder at `path` below `start`. It fails if that's anything else, even a link to
// one.
pub fn describe(start: io.Folder, path: [Name], name: Name) -> Parent {
  folder = start.subfolder(names.relative(path))
  details = file_details.metadata_of(folder)
  mode = if has_acl(folder) { details.mode & 0o7707 } else { details.mode }
  Parent { name, id: id_of(folder, name), mode, user: details.user, group: details.group }
}

// Describes each folder on the way down `path`, which begins below `start`.
pub fn describe_way(start: io.Folder, path: [Name]) -> List<Parent> {
  claim if succeeds { result.map(parent => parent.name) == path }

  List.filled_by(path.size, at => describe(start, path[..at + 1], path[at]))
}

// The rest is for searches. They cross folders that have nothing to do with the item, so they pass
// over whatever is out of the user's reach or has just gone. But they fail if the item's own disk
// does, since that could hide the folder that's wanted.
fn is_out_of_reach(reason: system.FsError) -> Bool {
  reason is :denied | :missing | :not_folder | :link | :invalid
}

// Identifies what's at `path` below `start`, if it's a folder on this mount.
pub fn id_on(mount: Mount, start: io.Folder, path: [Name], name: Name) -> FolderId? {
  // Looking first avoids opening another file system, which might be slow or mount itself. If even
  // that fails twice, it's taken for a dead network mount, which mustn't hold up every restore.
  below = names.relative(path)
  stat = try (start.stat(below) catch _ {
    start.stat(below) catch _ { return none }
  })

  if stat.kind is not :folder or stat.device != mount.device { return none }
  {
    folder = start.subfolder(below)
    if mount_of(folder) == mount { some(id_of(folder, name)) } else { none }
  } catch io.Error(e) {
    if is_out_of_reach(e.reason) { none } else { fail e }
  }
}

// Lists what may be a folder at `path`, apart from a can, without looking each entry up.
pub fn subfolder_names(start: io.Folder, path: [Name]) -> List<Name> {
  if not path.is_empty() {
    folder = start.subfolder(names.relative(path)) catch io.Error(e) {
      if is_out_of_reach(e.reason) { return [] } else { fail e }
    }

    return subfolder_names(folder, [])
  }

  entries = match FileInfo.read_folder(start.handle) {
    :ok(entries) => entries
    :failed(reason) if is_out_of_reach(reason) => return []
    :failed(reason) => fail start.error("", reason)
  }

  can = can_name()
  entries
    .filter_map(entry => if entry.kind is :folder | :unknown {
      Name.of(entry.text())
    } else {
      none
    })
    .filter(name => name != can)
}

// Identifies the folder at `path`, and each one below it.
pub fn ids_in(mount: Mount, start: io.Folder, path: [Name], name: Name) -> List<FolderId> {
  var ids = List<FolderId>(), waiting: List<(List<Name>, Name)> = [(path, name)]
  while waiting.pop() is some((here, own_name)) {
    ids.push(id_on(mount, start, here, own_name) else continue)
    for below in subfolder_names(start, here) { waiting.push((copy here + [below], below)) }
  }

  ids
}
