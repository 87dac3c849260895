// Plays random histories against a model in which trashing and restoring change nothing. Whatever
// was trashed, renamed, removed or restored in between, restoring everything has to give the
// model's tree.
import io
import server/scenarios { run_command }
import ./folders { Births }
import ./machine { StampedBirths, on_disk, run_ok, tree }
import ./main

// The first four nodes are folders, and the rest are files. No two ever have the same name.
const folder_count = 4
const first_parents: List<Size?> = [none, 0, 1, 0, 2, 2, 1, 3]

type Which = Size where it < 8
type WhichFolder = Size where it < folder_count

type Step =
  | put(Which)
  | restore(Which)
  | rename(WhichFolder, into: WhichFolder?)
  | remove_for_good(WhichFolder)

type Steps = [Step; 24]  // A step that makes no sense where it comes is passed over.

// A folder that's removed for good can only come back by the name that a record has, and which of a
// folder and its stand-in gives the name is tested by example. So a folder that has been renamed
// isn't removed, and one that has been rebuilt isn't renamed.
data Node { name: Text, parent: Size?, was_renamed: Bool = false, was_rebuilt: Bool = false }

type Model { nodes: List<Node> }

fn Model.path(self, at: Size) -> Text {
  node = @nodes[at]
  if node.parent is some(parent) { "{@path(parent)}/{node.name}" } else { node.name }
}

fn Model.is_within(self, at: Size, folder: Size) -> Bool {
  at == folder or (@nodes[at].parent is some(parent) and @is_within(parent, folder))
}

fn Model.entry(self, at: Size) -> Text {
  if at < folder_count { "{@path(at)}/" } else { "{@path(at)}={at}" }
}

fn Model.is_on_disk(self, at: Size) -> Bool { tree().words().has(@entry(at)) }

fn Model.play(edit self, step: Step) {
  match step {
    :put(at) => if @is_on_disk(at) { _ = run_ok("put {@path(at)}") }
    :restore(at) => @restore(at)
    :rename(at, into) => @rename(at, into)
    :remove_for_good(at) => {
      // Only a folder that has had a file in it all along is sure to be rebuilt.
      has_file = first_parents[folder_count..].has(at)
      if @nodes[at].was_renamed or not has_file or not @is_on_disk(at) { return }
      on_disk(() => {
        _ = io.Folder.open_to_edit(".").remove_folder_if_empty(@path(at))
      })
    }
  }
}

// Restores a node by what the listing says, whether it's an item or part of one.
fn Model.restore(edit self, at: Size) {
  listing = run_ok("list --contents")
  rows = listing.lines()
  row = rows.first_where(line => line.ends_with("/{@nodes[at].name}")) else return
  words = row.words().list()
  printed = run_ok("restore --id {words[0]} {words[words.size - 1]}")
  for edit node in @nodes {
    if printed.lines().any(line => line.starts_with("rebuilt") and line.ends_with("/{node.name}")) {
      node.was_rebuilt = true
    }
  }

  expect @is_on_disk(at)
}

fn Model.rename(edit self, at: Size, into: Size?) {
  if @nodes[at].was_rebuilt or not @is_on_disk(at) { return }
  if into is some(folder) and (@is_within(folder, at) or not @is_on_disk(folder)) { return }
  from = @path(at)
  @nodes[at] = Node { name: "{@nodes[at].name}r", parent: into, was_renamed: true }
  on_disk(() => io.Folder.open_to_edit(".").rename(from, @path(at)))
}

fn main_with_births() -> u8 {
  with Births = StampedBirths {} { main.main() }
}

fn after_history(steps: [Step], scene: fn(Model)) {
  machine.with_machine(main_with_births, [], () => {
    var model = Model { nodes: [] }
    for at, parent in first_parents {
      model.nodes.push(Node { name: "n{at}", parent })
      if at >= folder_count { scenarios.write_file(model.path(at), "{at}") }
    }

    for step in steps { model.play(step) }
    scene(model)
  })
}

fn sorted_tree() -> List<Text> { tree().words().map(word => Text(word)).sorted() }

test "after any history, restoring everything gives the whole tree" (steps: Steps) with scenarios {
  set_time_limit(120s)
  after_history(steps, model => {
    if run_ok("list") != "" { _ = run_ok("restore {each("--since today", "--tree .")}") }
    expected = List.filled_by(model.nodes.size, at => model.entry(at))
    expect sorted_tree() == expected.sorted()
    expect run_ok("list") == ""
  })
}

// After the history, the nodes in `removed` are trashed too, and then a build makes the missing
// folders again, and those of the missing files that are in `built`.
test "after any history and a build, one merge brings back all whose name is free" (
  steps: Steps,
  removed: [Which; 6],
  built: [Which; 2],
) with scenarios {
  set_time_limit(120s)
  after_history(steps.map(step => step) + removed.map(at => Step.put(at)), model => {
    if run_ok("list") == "" { return }
    var expected = List<Text>(), taken = List<Text>()
    for at in 0..model.nodes.size {
      path = model.path(at)
      if at < folder_count {
        on_disk(() => io.Folder.open_to_edit(".").make_folders(path))
      }

      if at >= folder_count and built.has(at) and not model.is_on_disk(at) {
        scenarios.write_file(path, "new")
        taken.push("/here/{path} exists")
        expected.push("{path}=new")
      } else {
        expected.push(model.entry(at))
      }
    }

    command = "restore --merge {each("--since today", "--tree .")}"
    merged = run_command(command)
    expect sorted_tree() == expected.sorted()
    reasons =
      merged.stderr.lines().map(line => Text(line.cut_text("stays in the trash: ").1 else line))
    expect reasons.sorted() == taken.sorted()
    expect merged.exit_code == if taken.is_empty() { 0 } else { 1 }
    if taken.is_empty() { expect run_ok("list") == "" }
    expect run_command(command).stdout == ""
  })
}
