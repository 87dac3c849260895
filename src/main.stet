// Reads the command line, runs the command, and prints its report. It exits with 1 if anything
// couldn't be done, and with 2 for a wrong command line.
import cli
import io
import system
import zone { Zone }
import ./cans
import ./choosing { Asked, Reach, Request }
import ./index
import ./listing
import ./periods { Period }
import ./put
import ./records { Number }
import ./report { Refusal, Report }
import ./restore
import ./trash

// Nothing is overwritten or destroyed. The only move is one that fails if the name is taken, and
// the only removal is of an empty folder. The last five keep the can's own files, and have their
// own claims.
claim never uses files except [
  files.read,
  io.Folder.open_to_edit,
  io.Folder.lock,
  io.Folder.sync,
  io.Folder.sync_all,
  io.Folder.make_folders,
  io.Folder.save_new,
  io.Folder.rename_new,
  io.Folder.remove_folder_if_empty,
  cans.Can.rebuild,
  cans.Can.save_stand_in,
  cans.Can.save_parting,
  cans.Can.remove_unused_records,
  index.reserve_numbers,
]

// So that `put_in`'s claim covers every item that enters a can.
claim never uses cans.Can.take_in except [put.put_in]

// Removes files and folders reversibly.
data Options { command: Command }

type Command =
  | put(paths: Paths)                      // move files, folders or links into the trash
  | list(paths: List<Text>, Listing)       // list the deletions at or below the paths, oldest first
  | restore(paths: List<Text>, Restoring)  // move the newest deletion of each path back

data Listing {
  ids: List<Number>,  // only the deletion with this ID
  since: Text?,  // only what was removed from this time on: 13:00, 'yesterday 9:30', 2027-01-05, 2h
  until: Text?,  // only what was removed up to the end of this day, minute or second
  contents: Bool,  // also list what's inside each folder
}

data Restoring {
  ids: List<Number>,  // only the deletion with this ID
  since: Text?,  // all that was removed from this time on: 13:00, 'yesterday 9:30', 2027-01-05, 2h
  until: Text?,  // all that was removed up to the end of this day, minute or second
  tree: Bool,  // restore every deletion at or below the paths
  merge: Bool,  // if another folder has a folder's name, add the entries that it lacks
  new_path: Text?,  // restore one item to this path, in place of its old one
}

type Paths = List<Text> where it.size > 0

Options is cli.Cli { command as "COMMAND" }

Listing is cli.Cli {
  ids as "--id ID", since as "--since TIME", until as "--until TIME"
}

Restoring is cli.Cli {
  ids as "--id ID", since as "--since TIME", until as "--until TIME", new_path as "--as PATH"
}

fn local_zone() -> Zone {
  zone.local(system.time_zone()) catch e { fail Refusal { reason: "{e}" } }
}

fn read_period(since: Text?, until: Text?) -> Period {
  var period = Period {}
  if since is some(text) { period.start = read_time(text).start }
  if until is some(text) { period.end = read_time(text).end }
  if period is Period { start: some(start), end: some(end) } and start >= end {
    fail cli.invalid("trash", "--since is after --until")
  }

  period
}

fn read_time(text: Str) -> Period {
  periods.parse(text, Clock.now(), local_zone())
    else fail cli.invalid("trash", "{text} isn't a time such as 13:00, 2027-01-05 or 2h")
}

fn run_list(paths: [Text], options: Listing, edit report: Report) {
  period = read_period(options.since, options.until)
  request = Request {
    paths: paths.map(path => Asked(path, :tree)),
    numbers: options.ids,
    period,
    reach: :tree,
  }

  opened = trash.open(request.spellings(), edit report)
  chosen = choosing.choose(opened, request, edit report)
  listing.list(opened, chosen, options.contents, local_zone(), edit report)
}

fn run_restore(paths: [Text], options: Restoring, edit report: Report) {
  // So that no choice has two deletions for one ID, in any round.
  claim never uses choosing.choose except [choosing.choose_to_restore]

  if options.merge and options.new_path is not none {
    fail cli.invalid("trash", "--merge doesn't go with --as")
  }

  period = read_period(options.since, options.until)
  has_period = period != Period {}
  if paths.is_empty() and options.ids.is_empty() and not has_period {
    fail cli.invalid("trash", "say what to restore, with a path, --id, --since or --until")
  }

  reach: Reach = if options.tree or has_period { :tree } else { :newest }
  request = Request {
    paths: paths.map(path => Asked(path, reach)),
    numbers: options.ids,
    period,
    reach,
  }

  opened = trash.open(request.spellings(), edit report)
  chosen = choosing.choose_to_restore(opened, request, edit report)
  if chosen.is_empty() and report.problems.is_empty() {
    fail Refusal { reason: "nothing in the trash was removed in that period" }
  }

  new_path = options.new_path else return match reach {
    :newest => restore.restore(opened, chosen, options.merge, edit report)
    :tree => restore.restore_tree(opened, request, chosen, options.merge, edit report)
  }

  if chosen.size > 1 {
    fail Refusal { reason: "--as takes one item, but {chosen.size} match" }
  }

  if chosen is [piece] { restore.restore_as(opened, piece, new_path, edit report) }
}

fn run(command: Command, edit report: Report) {
  // An unset shell variable would otherwise stand for the working folder.
  if command is :list(given, _) | :restore(given, _) and given.has("") {
    fail cli.invalid("trash", "a path can't be empty")
  }

  match command {
    :put(paths) => put.put(paths, edit report)
    :list(paths, options) => run_list(paths, options, edit report)
    :restore(paths, options) => run_restore(paths, options, edit report)
  }
}

pub fn main() -> u8 {
  options = cli.read<Options>("trash") catch e { return cli.report(e) }
  var report = Report {}
  run(options.command, edit report) catch e {
    report.problems.push(match e {
      cli.Error(error) => return cli.report(error)
      io.Error(error) => error.unquoted()
      Refusal(refusal) => refusal.reason
    })
  }

  // A file's name may hold any byte, so each line is escaped.
  for line in report.lines { Console.line(system.unquoted_line(line)) }
  for problem in report.problems { Log.line("trash: {system.unquoted_line(problem)}") }
  if report.problems.is_empty() { 0 } else { 1 }
}
