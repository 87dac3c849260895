// trash put: moves entries into the trash.
import io
import ./cans
import ./folders
import ./index
import ./names { Name }
import ./records { Number, Record }
import ./report { Refusal, Report }
import ./tops

// An entry that may be trashed, as the user spelled it, with its can's top and the record that it
// will have.
data Target { given: Text, top: List<Name>, record: Record }

// Whether `path` is the very entry that the operand names. Only its folder has been resolved, so if
// it's a link, this is the link and not its target.
spec fn is_named_by(given: Str, path: [Name]) -> Bool {
  names.split_last(given) is some((folder, last))
    and any folders.resolve(text) returned resolved { text == folder and path == resolved + [last] }
}

pub fn put(operands: [Text], edit report: Report) {
  // Nothing is moved but what an operand names, and its record has that path.
  claim never uses io.Folder.rename_new except [cans.Can.take_in]
  claim before cans.Can.take_in(can, _, record) {
    any given in operands { is_named_by(given, can.top_path + record.path()) }
  }

  (home, way_home) = (folders.home(), folders.way_home())
  var targets = List<Target>()
  for given in operands {
    invariant every target in targets {
      any each in operands { is_named_by(each, target.top + target.record.path()) }
    }

    targets.push(examine(given, home, way_home) catch e {
      report.problems.push(cant_trash(given, match e {
        io.Error(error) => "{error.reason}"
        Refusal(refusal) => refusal.reason
      }))

      continue
    })
  }

  if targets.is_empty() { return }
  _ = cans.create(home)  // It holds the index.
  for top, of_top in targets.group_by(target => target.top) {
    prove every target in of_top { target.top == top and targets.has(target) }

    put_in(top, home, of_top, edit report) catch e {
      report.problems.push("can't use the trash in {names.absolute(top)}: {e}")
    }
  }
}

fn cant_trash(given: Str, reason: Str) -> Text { "can't trash {given}: {reason}" }

fn examine(given: Str, home: [Name], way_home: [List<Name>]) -> Target {
  claim if succeeds { is_named_by(given, result.top + result.record.path()) }

  (folder_text, name) = names.split_last(given)
    else fail Refusal { reason: "give its name, and not ., .. or /" }

  // Only the folder is resolved, so that a link is trashed itself, even with a slash after it.
  folder = folders.resolve(folder_text)
  path = folder + [name]
  on_disk = folders.path_of(path)
  stat = io.stat_no_follow(on_disk) else fail io.error(on_disk, :missing)
  if given.ends_with("/") and stat.kind is not :folder | :link {
    fail io.error(on_disk, :not_folder)
  }

  if path.has(folders.can_name()) { fail Refusal { reason: "it's part of the trash" } }
  if way_home.has(path) { fail Refusal { reason: "it holds the trash" } }

  top = tops.top_for(folder, home)
  start = io.Folder.open_to_read(folders.path_of(top))
  parents = folders.describe_way(start, folder[top.size..])
  id = folders.id_on(folders.mount_of(start), start, path[top.size..], name)
  Target { given, top, record: Record { removed_at: Clock.now(), parents, name, id } }
}

// The targets share their syncs, so a long list takes little longer than one.
fn put_in(top: [Name], home: [Name], targets: [Target], edit report: Report) {
  // An item only moves once its own record has been saved, in the same can.
  claim before cans.Can.take_in(can, number, record) {
    any cans.Can.save_records(saver, saved) returned _ {
      saver.identity == can.identity and saved.has((number, record))
    }
  }

  claim before cans.Can.take_in(can, _, record) {
    can.top_path == top and any target in targets { target.record == record }
  }

  can = cans.create(top)
  _lock = can.lock()
  first = index.reserve_numbers(home, top, targets.size, can.highest_number())
  var numbered = List<(Number, Record)>()
  for at, target in targets { numbered.push((first + at, target.record)) }
  can.save_records(numbered)

  // `left` has the folders that are yet to be synced, and `on_the_way` has those and all above
  // them.
  var left = Set<Text>(), on_the_way = Set<List<Name>>()
  for at, (number, record) in numbered {
    // Once a folder has moved, it can't be synced by its old path.
    path = record.path()
    if on_the_way.has(path) {
      can.sync_moves_in(left.keys())
      (left, on_the_way) = (Set(), Set())
    }

    can.take_in(number, record) catch e {
      report.problems.push(cant_trash(targets[at].given, "{e.reason}"))
      continue
    }

    left.add(names.relative(record.folder()))
    for size in 1..path.size { on_the_way.add(copy path[..size]) }
  }

  can.sync_moves_in(left.keys())
  can.remove_unused_records()
}
