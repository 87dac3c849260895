// Trashes and restores links to anywhere, and expects that nothing else is touched.
import file_details
import system
import server/scenarios { run_command }
import ./machine { can, on_disk, run_ok, tree }
import ./main

// A target is a few of these, so it may be missing, a loop, the can, or on another file system.
table Word | text: Str {
  folder   | "d"
  file     | "a"
  up       | ".."
  itself   | "link"
  other    | "other"
  missing  | "nothing"
  the_can  | ".tree-trash-0"
}

table Start  | text: Str {
  relative   | ""
  home       | "/here/"
  other_disk | "/tmp/"
}

type Words = List<Word> where 1 <= it.size <= 3

const files: [(Str, [u8])] = [
  ("a", "A"),
  ("d/a", "B"),
  ("d/d/a", "C"),
  ("/tmp/d/a", "D"),
  ("e/a", "E"),
]

// What a move, a chmod or a change of contents would show in, for all but e, which holds the link.
fn bystanders() -> List<Text> {
  var seen: List<Text> = [tree("d"), tree("/tmp")]
  for path in ["a", "other", "d", "d/a", "d/d", "d/d/a", "/tmp/d", "/tmp/d/a"] {
    seen.push(scenarios.main_host().run_function(() => {
      details = (file_details.metadata(system.any_path(path), false) catch e { panic("{e}") })
        else panic("{path} is gone")
      "{details.inode} {details.mode} {details.modified} {details.changed}"
    }))
  }

  seen
}

test "wherever a link leads, trashing and restoring it leave its target alone" (
  start: Start,
  words: Words,
) with scenarios {
  set_time_limit(120s)
  machine.with_machine(main.main, files, () => {
    target = "{start.text}{words.map(word => Text(word.text)).join("/")}"
    on_disk(() => {
      file_details.make_symlink("d", "other")
      file_details.make_symlink(system.any_path(target), "e/link")
    })

    before = bystanders()
    _ = run_ok("put {each("e/link", "e/link/", "./e//link//", "other/../e/link", "e")}")
    expect not tree().contains("e/link") and machine.trashed().count("->") == 1
    expect bystanders() == before

    // The trash holds the link, and nothing that it leads to.
    expect not run_ok("list --contents").contains("link/")
    expect run_command("restore e/link/a").exit_code == 1

    for command in each(
      "restore --tree e --merge",
      "restore e/link --as moved; put moved; restore moved --as link",
    ).split(';') {
      _ = run_ok(command)
      expect bystanders() == before
    }

    expect tree().contains("link->{target}")
  })
}
