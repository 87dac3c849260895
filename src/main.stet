// Reads the command line, runs the command, and prints its report. It exits with 1 if anything
// couldn't be done, and with 2 for a wrong command line.
import cli
import io
import system
import zone { Zone }
import ./choosing { Request }
import ./listing
import ./put
import ./records { Number }
import ./report { Refusal, Report }
import ./restore
import ./trash

// Removes files and folders reversibly.
data Options { command: Command }

type Command =
  | put(paths: Paths)                    // move files, folders or links into the trash
  | list                                 // list the deletions, oldest first
  | restore(paths: List<Text>, Restore)  // move the newest deletion of each path back

data Restore {
  ids: List<Number>,  // only the deletion that the listing gives this ID
}

type Paths = List<Text> where it.size > 0

Options is cli.Cli { command as "COMMAND" }
Restore is cli.Cli { ids as "--id ID" }

fn local_zone() -> Zone {
  zone.local(system.time_zone()) catch e { fail Refusal { reason: "{e}" } }
}

fn run_restore(paths: [Text], options: Restore, edit report: Report) {
  if paths.is_empty() and options.ids.is_empty() {
    fail cli.invalid("trash", "say what to restore, with a path or --id")
  }

  contents = trash.open(edit report)
  chosen = choosing.choose(contents, Request { paths, numbers: options.ids }, edit report)
  restore.restore(contents, chosen, edit report)
}

fn run(command: Command, edit report: Report) {
  match command {
    :put(paths) => put.put(paths, edit report)
    :list => listing.list(trash.open(edit report), local_zone(), edit report)
    :restore(paths, options) => run_restore(paths, options, edit report)
  }
}

fn main() -> u8 {
  options = cli.read<Options>("trash") catch e { return cli.report(e) }
  var report = Report {}
  run(options.command, edit report) catch e {
    report.problems.push(match e {
      cli.Error(error) => return cli.report(error)
      io.Error(error) => error.unquoted()
      Refusal(refusal) => refusal.reason
    })
  }

  // A file's name may hold any byte, so each line is escaped.
  for line in report.lines { Console.line(system.unquoted_line(line)) }
  for problem in report.problems { Log.line("trash: {system.unquoted_line(problem)}") }
  if report.problems.is_empty() { 0 } else { 1 }
}
