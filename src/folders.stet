// Finds and describes folders on the disk.
import file_details
import io
import system
import unix { FileInfo, Process }
import ./names { Name }
import ./records { Parent }
import ./report { Refusal }

// The user may trash anything, and a record says where it goes back, so data has to choose paths.
pub fn path_of(path: [Name]) -> Path { system.any_path(names.absolute(path)) }

// Returns the absolute path of what `text` leads to, with no links in it.
pub fn resolve(text: Str) -> List<Name> { names.follow([], io.real_path(system.any_path(text))) }

// Several users may share a folder such as /tmp, so each has a can of their own there.
pub fn can_name() -> Name { ".tree-trash-{Process.user()}" }

pub fn home() -> List<Name> {
  given = Env.get("HOME") else fail Refusal { reason: "HOME isn't set" }
  if not given.starts_with("/") { fail Refusal { reason: "HOME isn't an absolute path" } }
  resolve(given)
}

// Returns the absolute paths that `text` may stand for, when part of it may not exist any more. One
// has the links resolved in the folders that do exist. The other is as it's spelled, since a link
// may have taken a folder's name, but after a link only the system can say what `..` means.
pub fn spellings(text: Str) -> List<List<Name>> {
  whole = if text.starts_with("/") {
    Text(text)
  } else {
    "{names.absolute(working_folder())}/{text}"
  }

  resolved = if names.split_last(whole) is some((folder, last)) {
    resolve_what_exists(folder) + [last]
  } else {
    resolve_what_exists(whole)
  }

  spelled = names.follow([], whole)
  if resolved == spelled or text.split('/').has("..") { [resolved] } else { [resolved, spelled] }
}

fn resolve_what_exists(text: Str) -> List<Name> {
  var start = text
  while not start.is_empty() {
    found = resolve(start) catch io.Error {
      reason: :missing | :not_folder | :denied | :invalid,
      ..,
    } {
      start = start.cut_last('/').0
      continue
    }

    return names.follow(found, ".{text[start.size..]}")
  }

  names.follow([], text)
}

// Someone who has trashed the folder that they're in is now inside a can, but still means the old
// path, which their shell remembers.
pub fn working_folder() -> List<Name> {
  actual = some(resolve(".")) catch io.Error { reason: :missing, .. } { none }
  if actual is some(path) and not path.has(can_name()) { return path }
  if Env.get("PWD") is some(text) and text.starts_with("/") { return names.follow([], text) }
  actual else []
}

// An entry can only be moved within one of these. The device alone would miss a bind mount, and the
// mount's number alone would miss a Btrfs subvolume.
pub data Mount { device: Int, number: Int? }

pub fn mount_of(folder: io.Folder) -> Mount {
  number: Int? = match FileInfo.id_of(folder.handle) {
    :ok(identity) => identity.mount
    :unsupported => none
    :failed(reason) => fail folder.error("", reason)
  }

  Mount { device: file_details.metadata_of(folder).device, number }
}

// Describes the folder at `path` below `start`. It fails if that's anything else, even a link to
// one.
pub fn describe(start: io.Folder, path: [Name]) -> Parent {
  name = path.last() else panic("a folder below another has a name")
  details = file_details.metadata_of(start.subfolder(names.relative(path)))
  Parent { name, mode: details.mode, user: details.user, group: details.group }
}

// Describes each folder on the way down `path`, which begins below `start`.
pub fn describe_way(start: io.Folder, path: [Name]) -> List<Parent> {
  List.filled_by(path.size, at => describe(start, path[..at + 1]))
}
