// Reads the command line, runs the command, and prints its report. It exits with 1 if anything
// couldn't be done, and with 2 for a wrong command line.
import cli
import io
import system
import zone { Zone }
import ./listing
import ./put
import ./report { Refusal, Report }
import ./trash

// Removes files and folders reversibly.
data Options { command: Command }

type Command =
  | put(paths: Paths)  // move files, folders or links into the trash
  | list               // list the deletions, oldest first

type Paths = List<Text> where it.size > 0

Options is cli.Cli { command as "COMMAND" }

fn local_zone() -> Zone {
  zone.local(system.time_zone()) catch e { fail Refusal { reason: "{e}" } }
}

fn run(command: Command, edit report: Report) {
  match command {
    :put(paths) => put.put(paths, edit report)
    :list => listing.list(trash.open(edit report), local_zone(), edit report)
  }
}

fn main() -> u8 {
  options = cli.read<Options>("trash") catch e { return cli.report(e) }
  var report = Report {}
  run(options.command, edit report) catch e {
    report.problems.push(match e {
      io.Error(error) => error.unquoted()
      Refusal(refusal) => refusal.reason
    })
  }

  // A file's name may hold any byte, so each line is escaped.
  for line in report.lines { Console.line(system.unquoted_line(line)) }
  for problem in report.problems { Log.line("trash: {system.unquoted_line(problem)}") }
  if report.problems.is_empty() { 0 } else { 1 }
}
