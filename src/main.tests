// These tests run the real main on a simulated machine.
import file_details
import io
import server/scenarios { CommandResult, read_file, run_command }
import ./machine { can, on_disk, refused, run_ok, tree }

fn with_files(files: [(Str, [u8])], scene: fn()) { machine.with_machine(main, files, scene) }

test "put moves files and folders into the can, and records where and when" with scenarios {
  with_files([("d/a", "A"), ("d/e/b", "B"), ("c", "C")], () => {
    expect run_ok("put d/a d/e/") == ""
    expect tree() == "c=C d/"
    expect tree("{can}/items") == "1=A 2/ 2/b=B"
    record = read_file("{can}/records/1") else ""
    expect record.contains(`"name":"d"`) and record.contains("2027-03-01T09:00:00")
  })
}

test "trashing a link leaves its target alone" with scenarios {
  with_files([("d/a", "A")], () => {
    target = each("d", "d/a", "nothing")
    on_disk(() => file_details.make_symlink_below(io.Folder.open_to_edit("."), "link", target))
    _ = run_ok("put {each("link", "link/")}")
    expect tree() == "d/ d/a=A"
    expect tree("{can}/items").starts_with("1->")
  })
}

test "put refuses what it mustn't move, and goes on with the rest" with scenarios {
  with_files([("a", "A"), ("b", "B")], () => {
    expect run_command("put x a") == refused("can't trash x: no such file or folder")
    expect run_command("put b/") == refused("can't trash b/: it isn't a folder")
    expect run_command("put .") == refused("can't trash .: give its name, and not ., .. or /")
    expect run_command("put /here") == refused("can't trash /here: it holds the trash")
    expect run_command("put {can}") == refused("can't trash {can}: it's part of the trash")
    expect run_command("put {can}/items/1").exit_code == 1
    expect run_command("HOME= put b").exit_code == 1
    expect run_command("put").exit_code == 2
    expect tree() == "b=B" and tree("{can}/items") == "1=A"
  })
}

test "a can that's a link or another user's isn't used" with scenarios {
  with_files([("a", "A"), ("theirs/x", "X")], () => {
    if each(true, false) {
      on_disk(() => file_details.make_symlink("theirs", ".tree-trash-0"))
    } else {
      on_disk(() => {
        file_details.make_folder(".tree-trash-0", 0o777)
        file_details.chown(".tree-trash-0", 7, none)
      })
    }

    expect run_command("put a").exit_code == 1
    expect tree() == "a=A theirs/ theirs/x=X"
  })
}
