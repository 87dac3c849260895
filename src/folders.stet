// Finds and describes folders on the disk.
import file_details
import io
import system
import ./names { Name }
import ./records { Parent }
import ./report { Refusal }

// The user may trash anything, and a record says where it goes back, so data has to choose paths.
pub fn path_of(path: [Name]) -> Path { system.any_path(names.absolute(path)) }

// Returns the absolute path of what `text` leads to, with no links in it.
pub fn resolve(text: Str) -> List<Name> { names.follow([], io.real_path(system.any_path(text))) }

pub fn home() -> List<Name> {
  given = Env.get("HOME") else fail Refusal { reason: "HOME isn't set" }
  if not given.starts_with("/") { fail Refusal { reason: "HOME isn't an absolute path" } }
  resolve(given)
}

// Describes each folder on the way down `path`, which begins below `start`.
pub fn describe_way(start: io.Folder, path: [Name]) -> List<Parent> {
  var parents = List<Parent>()
  for at, name in path {
    details = file_details.metadata_of(start.subfolder(names.relative(path[..at + 1])))
    parents.push(Parent { name, mode: details.mode, user: details.user, group: details.group })
  }

  parents
}
