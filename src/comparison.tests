// Plays random histories on both the program and the model, and compares the files, the can and the
// listing after each step. There are only three names, so they're often taken or used again.
import file_details
import io
import random { Rng }
import system
import server/scenarios { move_clock, run_command }
import ./folders { Births }
import ./machine { StampedBirths, on_disk, run_ok, tree }
import ./main
import ./model { Kind, Model, Request, home }

const names: List<Text> = ["a", "b", "c"]

// A step that makes no sense where it comes is passed over.
table Step        | weight: F64 {
  make            | 4
  build_again     | 2  // takes a trashed node's old path, and makes any folders above it
  rename          | 3
  remove_for_good | 0.5
  put             | 7
  restore_part    | 2  // the surest way to get stand-ins
  restore         | 3
  restore_as      | 0.5
}

// How a request names a trashed node. Any of them may take in other nodes too.
table Naming      | is_tree: Bool {
  id              | false
  path            | false
  id_and_path     | false
  other_path      | false  // which may have nothing to do with the node
  tree            | true
  other_tree      | true
  period          | true
  period_and_path | true
}

type Player { model: Model, rng: Rng, is_lost: Bool = false }

fn Player.pick<T: Copy>(edit self, among: [T]) -> T { @rng.choice(among) else panic("it's empty") }

fn Player.entries(self) -> List<Size> { @model.live().filter(at => at != home) }

fn Player.folders(self) -> List<Size> { @model.live().filter(at => @model.is_folder(at)) }

fn Player.path(self, at: Size) -> Text { (["/here"] + @model.path(at)).join("/") }

fn Player.play(edit self, step: Step) {
  (name, folder) = (@pick(names), @pick(@folders()))
  subfolder = @rng.choice(@folders().filter(at => at != home))
  trashed = @rng.choice(@model.trashed())
  match step {
    :make => _ = @make(@any_kind(), folder, name)
    :build_again => @build_again(trashed else return)
    :rename => @rename(subfolder else return, folder, name)
    :remove_for_good => @remove(subfolder else return)
    :put => @put(@rng.choice(@entries()) else return)
    :restore_part => {
      parts = @model.trashed().filter(at => not @model.items().has(at))
      @restore(@rng.choice(parts) else return, :id_and_path)
    }
    :restore => @restore(trashed else return, @pick(Naming.all))
    :restore_as => {
      (options, request) = @ask(trashed else return, @pick(Naming.all))
      command = "restore {options} --as {@path(folder)}/{name}"
      is_done = @model.restore_as(request, folder, name)
      @check_restore(command, is_done)
    }
  }
}

fn Player.any_kind(edit self) -> Kind {
  target = @pick(names)
  @pick([Kind.folder, :folder, :folder, :file, :file, :link(target)])
}

// Returns what has the name, whether or not it's new.
fn Player.make(edit self, kind: Kind, folder: Size, name: Str) -> Size {
  if @model.child(folder, name) is some(occupant) { return occupant }
  at = @model.make(kind, folder, name)
  trace("make {@model.entry(at)}")
  path = system.any_path(@path(at))
  on_disk(() => match kind {
    :folder => io.make_folders(path)
    :file => io.save(path, "{at}")
    :link(target) => file_details.make_symlink(system.any_path("/here/{target}"), path)
  })

  at
}

fn Player.build_again(edit self, trashed: Size) {
  path = @model.path(trashed)
  var folder: Size = home
  for name in path[..path.size - 1] {
    folder = @make(:folder, folder, name)
    if not @model.is_folder(folder) { return }
  }

  _ = @make(@any_kind(), folder, path[path.size - 1])
}

fn Player.rename(edit self, at: Size, folder: Size, name: Str) {
  if @model.is_within(folder, at) or @model.child(folder, name) is not none { return }
  from = @path(at)
  @model.move(at, folder, name)
  trace("mv {from} {@path(at)}")
  on_disk(() => io.rename(system.any_path(from), system.any_path(@path(at))))
}

fn Player.remove(edit self, at: Size) {
  trace("rm -r {@path(at)}")
  on_disk(() => io.remove_tree(system.any_path(@path(at))))
  @model.remove(at)
}

fn Player.put(edit self, at: Size) {
  is_file = @model.entry(at).has('=')
  slash = if not is_file and @rng.chance(0.5) { "/" } else { "" }
  _ = run_ok("put {@path(at)}{slash}")
  @model.put(at)
  move_clock(5m)
  expect on_the_machine() == @in_the_model()
}

// The clock starts at 09:00, and is put on five minutes after each deletion. Commands take time
// too.
fn time_of(id: Int, later: Int = 0) -> Text {
  minutes = 9 * 60 + 5 * (id - 1) + later
  "{minutes / 60}:{(minutes % 60).zero_pad(2)}"
}

// Returns a command's options, and what they mean to the model.
fn Player.ask(edit self, at: Size, naming: Naming) -> (Text, Request) {
  id = @model.id_of(at)
  (first, last) = (id - @rng.below(4), id + @rng.below(4))
  all = @model.items().map(item => @model.id_of(item))
  (options, ids) = match naming {
    :id | :id_and_path => (Text("--id {id}"), all.filter(each => each == id))
    :path | :other_path => (Text(""), all)
    :tree | :other_tree => (Text("--tree"), all)
    :period | :period_and_path => (
      "--since {time_of(first)} --until {time_of(last, 4)}",
      all.filter(each => first <= each <= last),
    )
  }

  var path = @pick(@model.aliases(at))
  match naming {
    :id | :period => return (options, Request { path: none, ids, is_tree: naming.is_tree })
    :path | :id_and_path => {}
    :tree | :period_and_path => path.truncate(@rng.between(0, path.size))
    :other_path | :other_tree => {
      path = @model.path(@pick(@model.live()))
      for _ in 0..@rng.below(3) { path.push(@pick(names)) }
    }
  }

  ("{options} {(["."] + path).join("/")}", Request { path, ids, is_tree: naming.is_tree })
}

fn Player.restore(edit self, at: Size, naming: Naming) {
  (options, request) = @ask(at, naming)
  shown = @model.asked_for(Request { ..request, is_tree: true })
  expect machine.listed(options.trim_prefix("--tree")).sorted() == @rows(shown)

  merges = @rng.chance(0.5)
  command = "restore {options} {if merges { "--merge" } else { "" }}"
  is_done = @model.restore(request, merges)
  @check_restore(command, is_done)
  if request.is_tree { expect run_command(command).stdout == "" }
}

// The model has taken the step already.
fn Player.check_restore(edit self, command: Str, is_done: Bool) {
  before = on_the_machine()
  outcome = run_command(command)
  after = on_the_machine()

  // Whatever the model says, nothing that was in place has changed, and no file is lost or doubled.
  expect before.live.all(entry => after.live.has(entry))
  expect after.contents() == before.contents()

  // If the program has made another choice than the model did, the two can't go on together.
  @is_lost = @model.had_choice and after != @in_the_model()
  if @is_lost { return }
  expect after == @in_the_model()
  expect outcome.exit_code == if is_done { 0 } else { 1 }
}

// The entries outside the can and in it, and the ID and the path in each row of the listing.
data State { live: List<Text>, trashed: List<Text>, listed: List<(Text, Text)> }

fn State.contents(self) -> List<Text> {
  (@live + @trashed)
    .filter_map(entry => Text(try (entry.cut('=').1 else entry.cut('>').1)))
    .sorted()
}

fn sorted_words(text: Str) -> List<Text> { text.words().map(word => Text(word)).sorted() }

fn on_the_machine() -> State {
  State {
    live: sorted_words(tree()),
    trashed: sorted_words(machine.trashed()),
    listed: machine.listed("--contents").sorted(),
  }
}

fn Player.in_the_model(self) -> State {
  State {
    live: @entries().map(at => @model.entry(at)).sorted(),
    trashed: @model.trashed().map(at => @model.entry(at)).sorted(),
    listed: @rows(@model.trashed()),
  }
}

fn Player.rows(self, nodes: [Size]) -> List<(Text, Text)> {
  nodes.map(at => ("{@model.id_of(at)}", @path(at))).sorted()
}

fn main_with_births() -> u8 {
  with Births = StampedBirths {} { main.main() }
}

// Generated steps would mostly repeat one another, so each is drawn from the seed. A failing
// history shrinks by leaving some out, and -v prints the rest.
test "each step of a random history does just what the model does" (
  seed: u32,
  is_played: [Bool; 150],
) with scenarios {
  set_time_limit(300s)
  machine.with_machine(main_with_births, [], () => {
    var player = Player { model: Model(), rng: random.new(seed) }
    for _ in 0..16 { player.play(:make) }
    for at in 0..is_played.size {
      if not is_played[at] or player.is_lost { continue }
      player.rng = random.stream(seed, at)
      drawn = player.rng.weighted(Step.all.map(step => step.weight)) else panic("none has a weight")
      player.play(Step.all[drawn])
    }
  })
}

// This doesn't ask the model what's right, and only uses it to make the history. The first item
// keeps the can from being empty, so that its stand-ins aren't forgotten.
test "after any history, a restore straight after a put undoes just that" (
  seed: u32,
  is_played: [Bool; 60],
) with scenarios {
  set_time_limit(300s)
  steps: [Step] = [:put, :restore_part, :restore_part, :restore_as, :restore, :rename, :make]
  machine.with_machine(main_with_births, [], () => {
    var player = Player { model: Model(), rng: random.new(seed) }
    player.put(player.make(:file, home, "unrelated"))
    for _ in 0..16 { player.play(:make) }
    for at in 0..is_played.size {
      if not is_played[at] or player.is_lost { continue }
      player.rng = random.stream(seed, at)
      player.play(player.pick(steps))
    }

    before = tree()
    paths = before.words().map(entry => Text(entry.cut_text("->").0.cut('=').0.trim_suffix("/")))
    if paths.is_empty() { return }
    _ = run_ok("put {paths.reversed().join(" ")}")
    for path in paths { expect run_ok("restore {path}") == "restored /here/{path}\n" }
    expect tree() == before
  })
}
