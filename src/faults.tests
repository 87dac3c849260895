// Kills, power cuts, failing disks and races, at each of a command's file operations.
import io
import sim
import tasks
import server/scenarios { read_file, run_command, write_file }
import ./machine { can, on_disk, run_ok, tree }
import ./main

const files: [(Text, Text)] = [("c", "C"), ("d/b", "B"), ("d/e/a", "A"), ("d/e/f", "F")]

fn with_files(scene: fn()) {
  machine.with_machine(main.main, [], () => {
    for (path, contents) in files { write_file(path, contents) }
    scene()
  })
}

// Each file has to be in its place, or else listed under its path and held in the can, but not
// both.
fn expect_each_is_in_one_place() {
  (listing, held) = (run_ok("list --contents"), tree())
  for (path, contents) in files {
    is_in_place = read_file(path) == contents
    expect listing.lines().count(line => line.ends_with(" /here/{path}"))
      == if is_in_place { 0 } else { 1 }
    expect held.count("={contents}") == if is_in_place { 1 } else { 0 }
  }
}

fn expect_all_comes_back(options: Str = "") {
  if run_ok("list") != "" { _ = run_ok("restore --tree . {options}") }
  expect tree() == "c=C d/ d/b=B d/e/ d/e/a=A d/e/f=F"
  expect run_ok("list") == ""
}

// Each has the commands that lead up to it. The restores rebuild parents, take part of a folder,
// and merge the rest, into those parents or into folders that another program made.
table Job       | setup: Str                     | command: Str {
  put           | "list"                         | "put d/e/a c d"
  restore_parts | "put d/e/a c d"                | "restore d/e/a d/b"
  restore_all   | "put d/e/a c d; restore d/e/f" | "restore --tree ."
  merge         | "put d/e/a c d/e d"            | "restore --tree . --merge"
}

fn Job.prepare(self) {
  for command in @setup.split(';') { _ = run_ok(command) }
  if self is :merge { on_disk(() => io.make_folders("d/e")) }
}

test "after a kill or a disk's error, each item is in its place or in the trash" with scenarios {
  set_time_limit(120s)
  with_files(() => {
    job = each(Job.all)
    job.prepare()
    outcome = simulate(except: [:power_loss], () => run_command(job.command))
    if outcome.exit_code == 0 {
      finished = tree()
      scenarios.power_loss()
      expect tree() == finished
    }

    expect_each_is_in_one_place()
    expect_all_comes_back(if job is :merge { "--merge" } else { "" })
  })
}

// The simulated disk saves each folder's half of a move by itself, as one without a journal may. So
// a power cut between the two syncs leaves an item with both names, which no program could prevent.
test "after a power cut, no item is lost, and none is in the trash without its origin"
    with scenarios {
  set_time_limit(120s)
  with_files(() => {
    job = each(Job.all)
    job.prepare()
    _ = simulate(() => run_command(job.command))
    scenarios.power_loss()
    listing = run_ok("list --contents")
    for (path, contents) in files {
      expect read_file(path) == contents or listing.contains(" /here/{path}\n")
    }
  })
}

test "a file that takes the name during a restore isn't overwritten" with scenarios {
  with_files(() => {
    _ = run_ok("put c")
    operation = each(1..=80)
    (_, was_free) = sim.pause_at_file_operation(
      operation,
      1m,
      () => run_command("restore c"),
      _ => {
        is_free = read_file("c") is none
        if is_free { write_file("c", "new") }
        is_free
      },
    )

    if operation == 80 { expect was_free is none }  // So no operation was left out.
    expected = if was_free == true { ("new", "1=C") } else { ("C", "") }
    expect (read_file("c") else "", tree("{can}/items")) == expected
  })
}

test "several runs at once lose nothing" with scenarios {
  set_time_limit(120s)
  with_files(() => {
    _ = run_ok("put d/e/a")
    commands: [Str] = ["put c d/b", "put c", "restore d/e/a", "restore d/e/a", "list"]
    outcomes = simulate(only: [], () => tasks.map(commands, command => run_command(command)))
    expect outcomes[2].exit_code + outcomes[3].exit_code == 1 and outcomes[4].exit_code == 0
    expect tree() == "d/ d/e/ d/e/a=A d/e/f=F"
    expect_each_is_in_one_place()
    expect_all_comes_back()
  })
}
