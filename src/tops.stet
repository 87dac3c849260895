// Decides which can takes an item, and finds the cans again. A can's top is the folder that it's
// in.
import file_details
import io
import unix { FileInfo, Process }
import ./folders { Mount }
import ./index
import ./names { Name }
import ./report { Report }

// Returns the top for the entries of `folder`. A move can't leave its mount, so that's the home
// folder if it's above on the same mount, and otherwise the highest folder there that the user may
// write. Whoever may remove an entry may write its folder, so there always is one.
pub fn top_for(folder: [Name], home: [Name]) -> List<Name> {
  claim if succeeds { folder.starts_with(result) }

  mount = mount_at(folder)
  var top = folder
  for size in reverse 0..=folder.size {
    above = folder[..size]
    if (mount_at(above) catch io.Error { reason: :denied, .. } { break }) != mount { break }
    if above == home { return copy home }
    if may_write(above) { top = above }
  }

  copy top
}

// A disk's error mustn't count as a refusal. That would make a second can, below the usual one.
fn may_write(folder: [Name]) -> Bool {
  path = folders.path_of(folder)
  match FileInfo.check_access(path, :write) {
    :done => true
    :unsupported | :failed(:denied | :read_only) => false
    :failed(reason) => fail io.error(path, reason)
  }
}

fn mount_at(path: [Name]) -> Mount {
  folders.mount_of(io.Folder.open_to_read(folders.path_of(path)))
}

// Returns the folders that may have a can. Besides those in the index, they're the ones above the
// paths in `near`, since a top may have been renamed, or its disk mounted somewhere else. A link
// or a bind mount can give one can several tops, and the first is the one to know it by.
pub fn possible(home: [Name], near: [List<Name>], edit report: Report) -> List<List<Name>> {
  var tops = Set<List<Name>>()
  tops.add(copy home)
  indexed = index.tops(home) catch e {
    report.problems.push("some cans may be missed: {e}")
    []
  }

  // Opening the can will say what's wrong with a top that can't be resolved.
  for top in indexed {
    tops.add(folders.resolve(names.absolute(top)) catch _ { continue })
  }

  tops.extend(indexed)

  var above = Set<List<Name>>()
  for path in near {
    for size in 0..=path.size { above.add(copy path[..size]) }
  }

  tops.extend(above.keys().filter(has_own_can))
  nearest_first(tops.keys(), near)
}

// A path can only match a can's items if it's above or below the top that the can is known by.
fn nearest_first(tops: [List<Name>], near: [List<Name>]) -> List<List<Name>> {
  tops.sorted_by(top => {
    near.find_where(path => path.starts_with(top) or top.starts_with(path)) else near.size
  })
}

test "of two mounts of one folder, the one that's asked about comes first" {
  (home, mounted) = (names.follow([], "/home/me"), names.follow([], "/export/me"))
  asked = names.follow([], each("/export", "/export/me", "/export/me/a"))
  expect nearest_first([home, mounted], [asked, home]) == [mounted, home]
}

fn has_own_can(top: List<Name>) -> Bool {
  found = file_details.metadata(folders.path_of(top + [folders.can_name()]), false) catch io.Error {
    reason: :denied | :invalid,
    ..,
  } {
    return false
  }

  found?.user == Process.user()
}
