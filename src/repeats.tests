// Tries every combination of a few deletions, a rename, a folder's fate and a request. Some have no
// one right tree, but in each a restore has to finish in one run, overwrite nothing, and exit with
// 0 just if nothing that was asked for stays in the trash.
import file_details
import io
import system
import server/scenarios { run_command, write_file }
import ./folders { Births }
import ./machine { StampedBirths, can, listed, on_disk, run_ok, tree }
import ./main

fn main_with_births() -> u8 {
  with Births = StampedBirths {} { main.main() }
}

type Fate = stays | removed | trashed
type Occupant = nothing | file | folder

fn play_history() {
  for command in each("put d/x", "put d/e", "put d; restore d/x").split(';') { _ = run_ok(command) }
  name = each("d", "g")
  if name != "d" { on_disk(() => io.rename("d", "g")) }
  write_file("{name}/e/b", "B")
  if each(true, false) { _ = run_ok("put {name}/{each("e", "e/b")}") }

  match each(Fate.all) {
    :stays => return
    :removed => on_disk(() => io.remove_tree("./{name}"))
    :trashed => _ = run_ok("put {name}")
  }

  match each(Occupant.all) {
    :nothing => {}
    :file => write_file(name, "new")
    :folder => write_file("{name}/e/b", "new")
  }
}

test "a restore of a tree or a period leaves nothing for a second run" with scenarios {
  set_time_limit(120s)
  machine.with_machine(main_with_births, [("d/x", "X"), ("d/y", "Y"), ("d/e/a", "A")], () => {
    play_history()
    request = each("--since 1h", "--tree d", "--tree g", "--tree g/e")
    command = "restore {request} {each("", "--merge")}"
    narrowing = request.trim_prefix("--tree ")
    (before, asked_at_first) = (tree(), listed(narrowing))
    first = run_command(command)
    after = (tree(), tree(can))
    expect before.words().all(entry => after.0.words().has(entry))

    // The period covers all that's in the trash, so it complains just if something is left.
    if request == "--since 1h" { expect (first.exit_code == 0) == (run_ok("list") == "") }

    // The folders that came back may have brought more into the tree. A request that matches
    // nothing is refused.
    held = listed("--contents")
    stays = (asked_at_first + listed(narrowing)).any(row => held.has(row))
    expect first.exit_code == if stays or asked_at_first.is_empty() { 1 } else { 0 }

    expect run_command(command).stdout == ""
    expect (tree(), tree(can)) == after
  })
}

// Each folder has a can of its own, from when the ones above it were read-only.
test "one restore brings back all of a tree, however its cans are nested" with scenarios {
  machine.with_machine(main_with_births, [("/tmp/d/e/f/a", "A"), ("/tmp/d/e/b", "B")], () => {
    whole = tree("/tmp")
    on_disk(() => {
      for path in ["/tmp/d", "/tmp"] { file_details.chmod(system.any_path(path), 0o555) }
    })

    _ = run_ok("put /tmp/d/e/{each("b", "f", "f/a")}")
    on_disk(() => file_details.chmod("/tmp/d", 0o755))
    if each(true, false) { _ = run_ok("put /tmp/d/e") }
    on_disk(() => file_details.chmod("/tmp", 0o755))
    if each(true, false) { _ = run_ok("put /tmp/d") }

    _ = run_ok("restore {each("--since 1h", "--tree /tmp", "--tree /tmp/d")}")
    expect tree("/tmp") == whole and run_ok("list") == ""
  })
}
