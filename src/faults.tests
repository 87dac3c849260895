// Kills, power cuts, failing disks and races, at each of a command's file operations.
import io
import sim
import tasks
import server/scenarios { main_host, read_file, run_command, write_file }
import ./folders { Births }
import ./machine { StampedBirths, can, on_disk, run_ok, tree }
import ./main

// No two have the same name or the same contents.
const files: [(Text, Text)] = [("c", "C"), ("d/b", "B"), ("d/e/a", "A"), ("d/e/f", "F")]
const whole_tree = "c=C d/ d/b=B d/e/ d/e/a=A d/e/f=F"

fn main_with_births() -> u8 {
  with Births = StampedBirths {} { main.main() }
}

fn with_files(scene: fn(), has_births: Bool = false) {
  machine.with_machine(() => if has_births { main_with_births() } else { main.main() }, [], () => {
    for (path, contents) in files { write_file(path, contents) }
    scene()
  })
}

// The restores rebuild parents, take part of a folder, and merge the rest, into those parents or
// into folders that another program made. In `second_round`, the two older items only join the tree
// once g has been rebuilt for the newest. A mount gives d a can of its own.
table Job        | setup: Str                                | command: Str {
  put            | "list"                                    | "put d/e/a c d"
  restore_parts  | "put d/e/a c d"                           | "restore d/e/a d/b"
  restore_all    | "put d/e/a c d; restore d/e/f"            | "restore --tree ."
  merge          | "put d/e/a c d/e d; mkdir d/e"            | "restore --tree . --merge"
  file_as        | "put c; mkdir g/h"                        | "restore c --as g/h/k"
  part_as        | "put d/e/a d"                             | "restore d/e --as k"
  beside_as      | "put d/e/a d; restore d/b"                | "restore d --as k"
  renamed_parent | "put d/e/a d/e/f d/b; rmdir d/e; mv d g"  | "restore d/e/a d/b"
  second_round   | "put d/e/a d/e; mv d g; put g/b; rmdir g" | "restore --tree g"
  put_on_two     | "mount d"                                 | "put d/e/a c d/e"
  restore_on_two | "mount d; put d/e/a c d/e; restore d/e/f" | "restore --tree ."
}

// The tree once the job is done, and all else has come back too.
table last_tree(job: Job) -> Str {
  :file_as                         => "d/ d/b=B d/e/ d/e/a=A d/e/f=F g/ g/h/ g/h/k=C"
  :part_as                         => "c=C d/ d/b=B k/ k/a=A k/f=F"
  :beside_as                       => "c=C d/ d/b=B k/ k/e/ k/e/a=A k/e/f=F"
  :renamed_parent or :second_round => "c=C g/ g/b=B g/e/ g/e/a=A g/e/f=F"
  else                             => whole_tree
}

// Runs one of our commands, or another program's. Like the real mkdir, this one syncs nothing.
fn prepare(command: Str) {
  match command.words().list() {
    ["mkdir", path] => on_disk(() => io.Folder.open_to_edit(".").make_folders(path, durable: false))
    ["rmdir", path] => on_disk(() => io.Folder.open_to_edit(".").remove(path))
    ["mv", from, to] => on_disk(() => io.Folder.open_to_edit(".").rename(from, to))
    ["mount", path] => main_host().edit_disk(disk => disk.mount(path))
    else => _ = run_ok(command)
  }
}

// The scene gets the path that each file has, or is listed under, before the job.
fn with_each_job(scene: fn(Job, [Text])) {
  job = each(Job.all)
  with_files(
    () => {
      for command in job.setup.split(';') { prepare(command) }
      scene(job, origins())
    },
    has_births: job is :part_as | :beside_as | :renamed_parent | :second_round,
  )
}

fn origins() -> List<Text> {
  (live, listing) = (tree(), run_ok("list --contents"))
  paths =
    live.words().map(entry => "/here/{entry.cut('=').0}") + listing.words().map(word => Text(word))
  files.map(((_, contents)) => {
    paths.first_where(path => path.ends_with("/{contents.lower_ascii()}")) else panic("it's lost")
  })
}

// For each file, how often it's outside the cans, in one, and listed under its origin.
fn places(origins: [Text]) -> List<(Int, Int, Int)> {
  (listing, live, held) = (run_ok("list --contents"), tree(), machine.trashed())
  List.filled_by(files.size, at => {
    rows = listing.lines().count(line => line.ends_with(" {origins[at]}"))
    (live.count("={files[at].1}"), held.count("={files[at].1}"), rows)
  })
}

fn expect_each_is_in_one_place(origins: [Text]) {
  for place in places(origins) { expect place == (1, 0, 0) or place == (0, 1, 1) }
}

// Whatever is outside the cans is where it was, or where it belongs in the end.
fn Job.expect_nothing_strays(self, before: Str) {
  for entry in tree().words() {
    expect before.words().has(entry) or last_tree(self).words().has(entry)
  }
}

// Where a job decides a name, it's run again first, as its user would.
fn Job.bring_all_back(self) {
  if self is :file_as | :part_as | :beside_as | :second_round { _ = run_command(@command) }
  if run_ok("list") != "" {
    _ = run_ok("restore --tree . {if self is :merge { "--merge" } else { "" }}")
  }

  expect tree() == last_tree(self)
  expect run_ok("list") == ""
}

test "after a kill or a disk's error, each item is in its place or in the trash" with scenarios {
  set_time_limit(300s)
  with_each_job((job, origins) => {
    before = tree()
    outcome = simulate(except: [:power_loss], () => run_command(job.command))
    if outcome.exit_code == 0 {
      finished = tree()
      scenarios.power_loss()
      expect tree() == finished
    }

    expect_each_is_in_one_place(origins)
    job.expect_nothing_strays(before)
    job.bring_all_back()
  })
}

// The simulated disk saves each folder's half of a move by itself, as one without a journal may. So
// a power cut between the two syncs leaves an item with both names, which no program could prevent.
test "after a power cut, no item is lost, and none is in the trash without its origin"
    with scenarios {
  set_time_limit(300s)
  with_each_job((job, origins) => {
    before = tree()
    _ = simulate(() => run_command(job.command))
    scenarios.power_loss()
    for (live, held, listed) in places(origins) { expect live + held >= 1 and listed == held }
    job.expect_nothing_strays(before)
  })
}

test "a file that takes the name during a restore isn't overwritten" with scenarios {
  with_files(() => {
    _ = run_ok("put c")
    operation = each(1..=80)
    (_, was_free) = sim.pause_at_file_operation(
      operation,
      1m,
      () => run_command("restore c"),
      _ => {
        is_free = read_file("c") is none
        if is_free { write_file("c", "new") }
        is_free
      },
    )

    if operation == 80 { expect was_free is none }  // So no operation was left out.
    expected = if was_free == true { ("new", "1=C") } else { ("C", "") }
    expect (read_file("c") else "", tree("{can}/items")) == expected
  })
}

test "an item goes back where it was, even if its folder is replaced during the put"
    with scenarios {
  with_files(() => {
    operation = each(1..=160)
    (outcome, replaced) = sim.pause_at_file_operation(
      operation,
      1m,
      () => run_command("put d/b"),
      _ => {
        prepare("mv d g")
        write_file("d/b", "new")
      },
    )

    if operation == 160 { expect replaced is none }  // So no operation was left out.
    if replaced is none { return }
    if outcome.exit_code == 0 { _ = run_ok("restore --id 1") }
    expect tree() == "c=C d/ d/b=new g/ g/b=B g/e/ g/e/a=A g/e/f=F"
  }, has_births: true)
}

test "several runs at once lose nothing" with scenarios {
  set_time_limit(120s)
  with_files(() => {
    _ = run_ok("put d/e/a")
    commands: [Str] = ["put c d/b", "put c", "restore d/e/a", "restore d/e/a", "list"]
    outcomes = simulate(only: [], () => tasks.map(commands, command => run_command(command)))
    expect outcomes[2].exit_code + outcomes[3].exit_code == 1 and outcomes[4].exit_code == 0
    expect tree() == "d/ d/e/ d/e/a=A d/e/f=F"
    expect_each_is_in_one_place(files.map(((path, _)) => "/here/{path}"))
    Job.put.bring_all_back()
  })
}
