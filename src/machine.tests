// Helpers for the tests that run the real main on a simulated machine. There the home folder and
// the working folder are both /here, and the clock starts at 2027-03-01 09:00 UTC.
import file_details
import io
import system
import unix { FileControl, FileInfo }
import server/scenarios { CommandResult, main_host, run_command }
import ./folders { Births }

pub const can = ".tree-trash-0"

// The simulated disk gives a new folder the inode of one that was removed, as ext4 does, but keeps
// no times of birth. So this stamps each folder with a random one, the first time that it's asked.
pub data StampedBirths {}

pub StampedBirths is Births {
  fn of(self, folder: io.Folder) -> Int? {
    :ok(path) = FileInfo.real_path_of(folder.handle) else fail folder.error("", :other)
    editable = io.Folder.open_to_edit(system.any_path(path))
    if FileInfo.get_attribute(editable.handle, "user.birth") is :ok(stamp) { return stamp.to_int() }
    birth = Random.below(1 << 60) + 1
    :done = FileControl.set_attribute(editable.handle, "user.birth", "{birth}")
      else fail folder.error("", :other)

    birth
  }
}

// Runs a scene on a machine that starts with these files.
pub fn with_machine(main: concurrent fn() -> u8, files: [(Str, [u8])], scene: fn()) {
  scenarios.run(main, autostart: false, settings: ["HOME=/here", "TZ=UTC"], files: files, () => {
    on_disk(() => io.remove("data"))  // The machine starts with this folder, for a server.
    scene()
  })
}

// Runs a command that has to succeed, and returns what it printed.
pub fn run_ok(arguments: Str) -> Text {
  outcome = run_command(arguments)
  expect outcome.stderr == "" and outcome.exit_code == 0
  outcome.stdout
}

// Gives the ID and the path in each row of a listing.
pub fn listed(options: Str) -> List<(Text, Text)> {
  run_command("list {options}").stdout.lines().filter_map(line => {
    words = line.words().list()
    if words[0] == "ID" { none } else { (Text(words[0]), Text(words[words.size - 1])) }
  })
}

// The result of a command that prints nothing but this problem.
pub fn refused(problem: Str) -> CommandResult {
  CommandResult { exit_code: 1, stderr: "trash: {problem}\n" }
}

// Describes all that's in a folder, apart from cans, as in "d/ d/file=contents link->target".
pub fn tree(folder: Str = ".") -> Text {
  entries(folder).filter(entry => not entry.cut('>').0.contains(can)).join(" ")
}

// Describes in the same way the items of all the cans in the home folder or below it.
pub fn trashed() -> Text {
  entries(".").filter_map(entry => Text(try entry.cut_text("{can}/items/").1)).join(" ").trim()
}

fn entries(folder: Str) -> List<Text> {
  main_host()
    .run_function(
      () => {
        io.walk(system.any_path(folder), enter: _ => true).map(entry => match entry.stat.kind {
          :folder => "{entry.name}/"
          :link => "{entry.name}->{file_details.link_target(entry.path).utf8_lossy()}"
          else => "{entry.name}={io.read_text(entry.path)}"
        })
      } catch e {
        panic("{e}")
      }
    )
}

// Changes the machine's files, as another program would.
pub fn on_disk(change: fn() fails io.Error) {
  main_host().run_function(() => change() catch e { panic("{e}") })
}
