// A can is one trash folder, which takes items from the folder that it's in, its top, and from
// below that. It holds items/NUMBER, the very entry that was removed, and records/NUMBER, which
// says where that was.
//
// An item is in the trash exactly when it has its name in items/. Its record is saved before it
// moves in, and is removed after it has moved out. So a kill can leave a record with no item, which
// means nothing, but never an item with no record.
import file_details
import io
import json
import unix { Process }
import ./folders { Mount }
import ./lineages { Lineages, Parting, StandIn }
import ./names { Name }
import ./records { Number, OwnerId, Parent, Record }
import ./report { Refusal }

pub type Can {
  pub readonly top_path: List<Name>,
  pub readonly top: io.Folder,
  pub readonly mount: Mount,
  pub readonly identity: (Int, Int),  // the same for one can, by whichever path it was opened
  folder: io.Folder,
  pub readonly items: io.Folder,
  records: io.Folder,
}

// Opens the can at this top, and first makes whatever it lacks.
pub fn create(top_path: [Name]) -> Can {
  top = io.Folder.open_to_edit(folders.path_of(top_path))
  top.make_folders(folders.can_name(), mode: 0o700)
  folder = open_own_folder(top)
  for part in ["items", "records"] { folder.make_folders(part, mode: 0o700, durable: false) }
  folder.sync()
  open(top_path) else fail folder.error("", :missing)
}

// Returns none if there's no can at this top, or only the start of one that never held anything.
pub fn open(top_path: [Name]) -> Can? {
  {
    top = io.Folder.open_to_edit(folders.path_of(top_path))
    folder = open_own_folder(top)
    items = folder.subfolder("items")
    details = file_details.metadata_of(folder)
    identity = (details.device, details.inode)
    some(Can {
      top_path,
      mount: folders.mount_of(top),
      identity,
      records: folder.subfolder("records"),
      top,
      folder,
      items,
    })
  } catch io.Error { reason: :missing | :not_folder, .. } {
    none
  }
}

// Whoever owns the folder could read the items, and could write records that send them anywhere.
fn open_own_folder(top: io.Folder) -> io.Folder {
  folder = top.subfolder(folders.can_name())
  if file_details.metadata_of(folder).user != Process.user() {
    fail Refusal { reason: "{folder.name} belongs to another user" }
  }

  folder
}

// Waits until no other run is using the can.
pub fn Can.lock(self) -> io.Lock { @folder.lock() }

// The numbers of the items in the can.
pub fn Can.numbers(self) -> List<Number> { @items.list_names().filter_map(number_named) }

fn number_named(name: Text) -> Number? {
  number = try Number.of(try name.to_int())
  if name == "{number}" { number } else { none }
}

pub fn Can.record(self, number: Number) -> Record {
  json.decode_saved<Record>(@records.read("{number}")) catch json.Error(e) {
    fail Refusal { reason: "its record is damaged: {e}" }
  }
}

// The highest number that an item or a record has, or 0.
pub fn Can.highest_number(self) -> Int {
  (@items.list_names() + @records.list_names()).filter_map(number_named).max() else 0
}

// Saves the records durably, so that their items may move in.
pub fn Can.save_records(self, numbered: [(Number, Record)]) {
  claim if succeeds {
    every (number, record) in numbered {
      any io.Folder.save_new(folder, name, saved, _, _) returned _ {
        folder.name == @records.name and name == "{number}" and saved == json.encode(record).bytes
      }
    }
  }

  // Once all are written, each is synced, and so is their folder.
  claim before io.Folder.save_new(_, _, _, _, _) {
    not io.Folder.sync_all called and not io.Folder.sync called
  }

  claim if succeeds {
    (any io.Folder.sync_all(folder, synced) returned _ {
      folder.name == @records.name and every (number, _) in numbered { synced.has("{number}") }
    })
      and any io.Folder.sync(folder, path) returned _ {
        folder.name == @records.name and path == ""
      }
  }

  for (number, record) in numbered {
    @records.save_new("{number}", json.encode(record), mode: 0o600, durable: false)
  }

  @records.sync_all(numbered.map(((number, _)) => "{number}"))
  @records.sync()
}

// Moves an item in. A link is moved as it is, and isn't followed.
pub fn Can.take_in(self, number: Number, record: Record) {
  claim never uses files except [files.read, io.Folder.rename_new]
  claim before io.Folder.rename_new(_, from, to, _, into) {
    from == record.name and into is some(items) and items.name == @items.name and to == "{number}"
  }

  // It leaves the folder that has its record's path, and that its record identifies.
  claim before io.Folder.rename_new(folder, _, _, _, _) {
    if record.parents.last() is some(parent) {
      (any io.Folder.subfolder(top, way) returned opened {
        top.name == @top.name
          and way == names.relative(record.folder())
          and opened.name == folder.name
      })
        and any folders.id_of(checked, _) returned id {
          checked.name == folder.name and id == parent.id
        }
    } else {
      folder.name == @top.name
    }
  }

  parent = record.parents.last()
    else return @top.rename_new(record.name, "{number}", durable: false, into: @items)

  // Another folder may have taken the path since the record was made.
  own = @top.subfolder(names.relative(record.folder()))
  if folders.id_of(own, parent.name) != parent.id { fail own.error(record.name, :changed) }
  own.rename_new(record.name, "{number}", durable: false, into: @items)
}

// Makes the moves so far durable. `left` has the folders that items left, as paths from the top.
pub fn Can.sync_moves_in(self, left: [Text]) {
  @items.sync()
  @top.sync_all(left)
}

// Moves what's at `from` in items/ to `to` in the folder `into`. The system checks that the name is
// free and moves the entry in one step, so nothing is replaced, even if it has only just appeared.
pub fn Can.take_out(self, from: Str, into: io.Folder, to: Str) {
  claim before io.Folder.rename_new(folder, moved, _, _, _) {
    folder.name == @items.name and moved == from
  }

  @items.rename_new(from, to, durable: false, into: into)
}

// This file has a line for each folder that has become a stand-in, or has parted from its lineage,
// since the can was last empty.
const stand_ins = "stand-ins"

pub fn Can.lineages(self) -> Lineages {
  Lineages(@folder.read(stand_ins) catch io.Error { reason: :missing, .. } { [] })
}

// It's durable when this returns.
pub fn Can.save_stand_in(self, stand_in: StandIn) {
  claim never uses files except [io.Folder.append_lines]
  claim before io.Folder.append_lines(folder, name, _, _) {
    folder.name == @folder.name and name == stand_ins
  }

  @folder.append_lines(stand_ins, "{json.encode(stand_in)}\n")
}

// It's durable when this returns.
pub fn Can.save_parting(self, parting: Parting) {
  claim never uses files except [io.Folder.append_lines]
  claim before io.Folder.append_lines(folder, name, _, _) {
    folder.name == @folder.name and name == stand_ins
  }

  @folder.append_lines(stand_ins, "{json.encode(parting)}\n")
}

// A folder is rebuilt under this name in the can, and then moved. So it never has its real name
// with the wrong permissions or without its line in stand-ins, even after a kill.
const draft = "new-folder"

// Makes an empty folder like `parent` at `path`, from the top. It's durable when this returns.
pub fn Can.rebuild(self, parent: Parent, path: Str) -> StandIn {
  claim never uses files except [
    files.read,
    io.Folder.remove_folder_if_empty,
    io.Folder.make_folders,
    io.Folder.rename_new,
    io.Folder.append_lines,
    file_details.set_metadata,
  ]
  claim before io.Folder.append_lines(folder, name, _, _) {
    folder.name == @folder.name and name == stand_ins
  }

  claim before io.Folder.rename_new(folder, moved, _, _, _) {
    folder.name == @folder.name and moved == draft
  }

  claim before file_details.set_metadata(_, name, _, _, _, _, _) { name == draft }

  _ = @folder.remove_folder_if_empty(draft, durable: false)
  @folder.make_folders(draft, mode: 0o700, durable: false)

  // Its owner has to be able to fill it, and a group that it didn't have mustn't gain any access.
  var mode = parent.mode | 0o700
  if not @give_draft(parent.user, parent.group) and not @give_draft(none, parent.group) {
    mode &= 0o5707
  }

  // Nor must those in an ACL that it has inherited.
  if folders.has_acl(@folder.subfolder(draft)) { mode &= 0o7707 }
  file_details.set_metadata(@folder, draft, mode: mode)
  rebuilt = folders.describe(@folder, [draft], parent.name)
  stand_in = StandIn { rebuilt: rebuilt.id, replaces: parent.id }
  @save_stand_in(stand_in)
  @folder.rename_new(draft, path, into: @top)
  stand_in
}

// Returns false if this user may not give a folder to that user or group.
fn Can.give_draft(self, user: OwnerId?, group: OwnerId) -> Bool {
  file_details.set_metadata(
    @folder,
    draft,
    user: user,
    group: group,
  ) catch io.Error { reason: :denied, .. } {
    return false
  }

  true
}

// Removes the folder at `path` in items/, if all its entries have moved to `merged_into`, a path
// from the top. Returns whether they had.
pub fn Can.drop_if_emptied(self, path: Str, merged_into: Str) -> Bool {
  @sync_moves_out([merged_into], [path])
  @items.remove_folder_if_empty(path, durable: false)
}

// Makes the moves so far durable. `entered` has the folders that they went to, as paths from the
// top, and `left` has those that they came from, as paths in items/.
pub fn Can.sync_moves_out(self, entered: [Text], left: [Text]) {
  // A rebuilt folder above one of them may not be durable yet, if a run failed or was killed.
  var way = Set.of(entered)
  for path in entered {
    var above = path[..]
    while above.cut_last('/') is (shorter, some(_)) {
      way.add(shorter)
      above = shorter
    }

    way.add("")
  }

  @top.sync_all(way.keys())
  @items.sync_all(left)
}

pub fn Can.remove_unused_records(self) {
  claim never uses files except [files.read, io.Folder.sync, io.Folder.remove]

  // Only a record that has no item is removed, or else the list of stand-ins.
  claim before io.Folder.remove(folder, name, _) {
    (folder.name == @folder.name and name == stand_ins)
      or (folder.name == @records.name and any io.Folder.list_names(listed, _) returned items {
        listed.name == @items.name and not items.has(name)
      })
  }

  // Without this, a power cut could bring an item back into the can without its record.
  @items.sync()
  in_use = Set.of(@items.list_names())
  for name in @records.list_names() {
    if not in_use.has(name) { @records.remove(name, durable: false) }
  }

  if in_use.is_empty() { @folder.remove(stand_ins, durable: false) }
}
