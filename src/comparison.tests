// Plays random histories on both the program and the model, and compares the files, the can and the
// listing after each step. There are only three names, so they're often taken or used again.
import file_details
import io
import system
import server/scenarios { run_command }
import ./folders { Births }
import ./machine { StampedBirths, on_disk, run_ok, tree }
import ./main
import ./model { Kind, Model, home }

type Name = a | b | c
type NewKind = folder | file | link(Name)

// One of the nodes that a step could act on, counted from the newest, and round again if need be.
type Pick = u8

// A step that makes no sense where it comes is passed over.
type Step =
  | idle  // what a failing history shrinks to
  | make(NewKind, into: Pick, Name)
  | build_again(Pick, NewKind)  // takes a trashed node's old path, and makes any folders above it
  | rename(Pick, into: Pick, Name)
  | remove_for_good(Pick)
  | put(Pick, has_slash: Bool)
  | put_two(Pick, Pick)
  | restore(Pick, merges: Bool)
  | restore_as(Pick, into: Pick, Name)

type Steps = [Step; 60]

const first_steps: List<Step> = [
  :make(:folder, 0, :a),
  :make(:folder, 0, :b),
  :make(:folder, 0, :a),
  :make(:file, 0, :a),
  :make(:file, 0, :b),
  :make(:file, 1, :b),
  :make(:link(:a), 1, :c),
  :make(:file, 2, :a),
  :make(:folder, 3, :b),
  :make(:file, 0, :a),
]

fn pick(among: [Size], which: Pick) -> Size? {
  if among.is_empty() { none } else { among[among.size - 1 - which % among.size] }
}

type Player { model: Model, is_lost: Bool = false }

fn Player.entries(self) -> List<Size> { @model.live().filter(at => at != home) }

fn Player.folders(self) -> List<Size> { @model.live().filter(at => @model.is_folder(at)) }

fn Player.path(self, at: Size) -> Text { (["/here"] + @model.path(at)).join("/") }

fn Player.play(edit self, step: Step) {
  match step {
    :idle => {}
    :make(kind, into, name) => _ = @make(kind, pick(@folders(), into) else return, name.name)
    :build_again(which, kind) => {
      path = @model.path(pick(@model.trashed(), which) else return)
      var folder: Size = home
      for name in path[..path.size - 1] {
        folder = @make(:folder, folder, name)
        if not @model.is_folder(folder) { return }
      }

      _ = @make(kind, folder, path[path.size - 1])
    }
    :rename(which, into, name) => {
      at = pick(@folders().filter(each => each != home), which) else return
      folder = pick(@folders().filter(each => not @model.is_within(each, at)), into) else return
      if @model.child(folder, name.name) is not none { return }
      from = system.any_path(@path(at))
      @model.move(at, folder, name.name)
      on_disk(() => io.rename(from, system.any_path(@path(at))))
    }
    :remove_for_good(which) => {
      at = pick(@folders().filter(each => each != home), which) else return
      on_disk(() => io.remove_tree(system.any_path(@path(at))))
      @model.remove(at)
    }
    :put(which, has_slash) => @put(pick(@entries(), which) else return, has_slash)
    :put_two(first, second) => {
      at = pick(@entries(), first) else return
      @put(at, false)
      @put(pick(@entries(), second) else return, false)
    }
    :restore(which, merges) => {
      at = pick(@model.items(), which) else return
      command = "restore --id {@model.id_of(at)} {if merges { "--merge" } else { "" }}"
      is_done = @model.restore(at, merges)
      @check_restore(command, is_done)
    }
    :restore_as(which, into, name) => {
      (at, folder) = (pick(@model.items(), which) else return, pick(@folders(), into) else return)
      command = "restore --id {@model.id_of(at)} --as {@path(folder)}/{name.name}"
      is_done = @model.restore_as(at, folder, name.name)
      @check_restore(command, is_done)
    }
  }
}

// Returns what has the name, whether or not it's new.
fn Player.make(edit self, kind: NewKind, folder: Size, name: Str) -> Size {
  if @model.child(folder, name) is some(occupant) { return occupant }
  made: Kind = match kind {
    :folder => :folder
    :file => :file
    :link(target) => :link(target.name)
  }

  at = @model.make(made, folder, name)
  path = system.any_path(@path(at))
  on_disk(() => match kind {
    :folder => io.make_folders(path)
    :file => io.save(path, "{at}")
    :link(target) => file_details.make_symlink(system.any_path("/here/{target.name}"), path)
  })

  at
}

fn Player.put(edit self, at: Size, has_slash: Bool) {
  is_file = @model.entry(at).has('=')
  _ = run_ok("put {@path(at)}{if has_slash and not is_file { "/" } else { "" }}")
  @model.put(at)
  expect on_the_machine() == @in_the_model()
}

// The model has taken the step already.
fn Player.check_restore(edit self, command: Str, is_done: Bool) {
  before = on_the_machine()
  outcome = run_command(command)
  after = on_the_machine()

  // Whatever the model says, nothing that was in place has changed, and no file is lost or doubled.
  expect before.live.all(entry => after.live.has(entry))
  expect after.contents() == before.contents()

  // If the program has made another choice than the model did, the two can't go on together.
  @is_lost = @model.had_choice and after != @in_the_model()
  if @is_lost { return }
  expect after == @in_the_model()
  expect outcome.exit_code == if is_done { 0 } else { 1 }
}

// The entries outside the can and in it, and the ID and the path in each row of the listing.
data State { live: List<Text>, trashed: List<Text>, listed: List<(Text, Text)> }

fn State.contents(self) -> List<Text> {
  (@live + @trashed)
    .filter_map(entry => Text(try (entry.cut('=').1 else entry.cut('>').1)))
    .sorted()
}

fn sorted_words(text: Str) -> List<Text> { text.words().map(word => Text(word)).sorted() }

fn on_the_machine() -> State {
  State {
    live: sorted_words(tree()),
    trashed: sorted_words(machine.trashed()),
    listed: machine.listed("--contents").sorted(),
  }
}

fn Player.in_the_model(self) -> State {
  State {
    live: @entries().map(at => @model.entry(at)).sorted(),
    trashed: @model.trashed().map(at => @model.entry(at)).sorted(),
    listed: @rows(@model.trashed()),
  }
}

fn Player.rows(self, nodes: [Size]) -> List<(Text, Text)> {
  nodes.map(at => ("{@model.id_of(at)}", @path(at))).sorted()
}

fn main_with_births() -> u8 {
  with Births = StampedBirths {} { main.main() }
}

test "each step of a random history does just what the model does" (steps: Steps) with scenarios {
  set_time_limit(300s)
  machine.with_machine(main_with_births, [], () => {
    var player = Player { model: Model() }
    for step in first_steps + steps.map(step => step) {
      if not player.is_lost { player.play(step) }
    }
  })
}
