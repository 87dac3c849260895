// These tests run the real main on a simulated machine.
import file_details
import io
import system
import unix { FakeProcess, Process }
import server/scenarios {
  CommandResult, main_host, move_clock, read_file, run_command, wait, write_file,
}
import ./folders { Births }
import ./machine { StampedBirths, can, on_disk, refused, run_ok, tree }

fn main_with_births() -> u8 {
  with Births = StampedBirths {} { main() }
}

fn with_files(files: [(Str, [u8])], scene: fn()) {
  machine.with_machine(main_with_births, files, scene)
}

test "put moves files and folders into the can, and records where and when" with scenarios {
  with_files([("d/a", "A"), ("d/e/b", "B"), ("c", "C")], () => {
    expect run_ok("put d/a d/e/") == ""
    expect tree() == "c=C d/"
    expect tree("{can}/items") == "1=A 2/ 2/b=B"
    record = read_file("{can}/records/1") else ""
    expect record.contains(`"name":"d"`) and record.contains("2027-03-01T09:00:00")
  })
}

test "trashing a link leaves its target alone" with scenarios {
  with_files([("d/a", "A")], () => {
    target = each("d", "d/a", "nothing")
    on_disk(() => file_details.make_symlink_below(io.Folder.open_to_edit("."), "link", target))
    _ = run_ok("put {each("link", "link/")}")
    expect tree() == "d/ d/a=A"
    expect tree("{can}/items").starts_with("1->")
  })
}

test "put refuses what it mustn't move, and goes on with the rest" with scenarios {
  with_files([("a", "A"), ("b", "B")], () => {
    expect run_command("put x a") == refused("can't trash x: no such file or folder")
    expect run_command("put b/") == refused("can't trash b/: it isn't a folder")
    expect run_command("put .") == refused("can't trash .: give its name, and not ., .. or /")
    expect run_command("put /here") == refused("can't trash /here: it holds the trash")
    expect run_command("put {can}") == refused("can't trash {can}: it's part of the trash")
    expect run_command("put {can}/items/1").exit_code == 1
    expect run_command("HOME= put b").exit_code == 1
    expect run_command("put").exit_code == 2
    expect tree() == "b=B" and tree("{can}/items") == "1=A"
  })
}

test "a link that the home folder is reached by isn't trashed" with scenarios {
  with_files([("a", "A")], () => {
    on_disk(() => file_details.make_symlink("/here", "/tmp/me"))
    expect run_command("HOME=/tmp/me put /tmp/me")
      == refused("can't trash /tmp/me: it holds the trash")
  })
}

test "a can that's a link or another user's isn't used" with scenarios {
  with_files([("a", "A"), ("theirs/x", "X")], () => {
    if each(true, false) {
      on_disk(() => file_details.make_symlink("theirs", ".tree-trash-0"))
    } else {
      on_disk(() => {
        file_details.make_folder(".tree-trash-0", 0o777)
        file_details.chown(".tree-trash-0", 7, none)
      })
    }

    expect run_command("put a").exit_code == 1
    expect tree() == "a=A theirs/ theirs/x=X"
  })
}

test "the listing tells several deletions of one path apart" with scenarios {
  with_files([("a", "first"), ("d/b", "B")], () => {
    expect run_ok("list") == ""
    _ = run_ok("put a d")
    wait(90s)
    write_file("a", "2")
    _ = run_ok("put a")
    expect run_ok("list").lines() == [
      "ID  REMOVED              WHAT             PATH",
      " 1  2027-03-01 09:00:00  file, 5 bytes    /here/a",
      " 2  2027-03-01 09:00:00  folder, 1 entry  /here/d",
      " 3  2027-03-01 09:01:30  file, 1 byte     /here/a",
    ]
    expect run_ok("TZ=JST-9 list").contains("2027-03-01 18:01:30")
  })
}

test "a name can't add a line to the listing" with scenarios {
  with_files([("a\nb", "")], () => {
    _ = run_ok("put 'a\nb'")
    expect run_ok("list").lines().size == 2
  })
}

test "a damaged record is reported, and hides nothing else" with scenarios {
  with_files([("a", "A"), ("b", "B")], () => {
    _ = run_ok("put a b")
    write_file("{can}/records/1", "torn")
    listed = run_command("list")
    expect listed.exit_code == 1 and listed.stdout.contains("/here/b")
    expect listed.stderr.starts_with("trash: the origin of /here/{can}/items/1 is unknown")
  })
}

test "a path restores its newest deletion, and an ID restores that one" with scenarios {
  with_files([("a", "1")], () => {
    for next in ["2", "3"] {
      _ = run_ok("put a")
      write_file("a", next)
    }

    _ = run_ok("put a")
    (request, expected) = each(("a", "a=3"), ("--id 1", "a=1"), ("--id 2 /here/x/../a ./a", "a=2"))
    expect run_ok("restore {request}") == "restored /here/a\n"
    expect tree() == expected
    expect run_ok("list").lines().size == 3
  })
}

test "a restore leaves no record behind, and its ID isn't used again" with scenarios {
  with_files([("a", "A")], () => {
    _ = run_ok("put a")
    _ = run_ok("restore a")
    expect tree("{can}/records") == ""
    _ = run_ok("put a")
    expect run_command("restore --id 1") == refused("nothing in the trash has the ID 1")
    expect run_command("restore b") == refused("nothing in the trash matches b")
    expect run_command("restore").exit_code == 2
  })
}

type Occupant = file | empty_folder | dangling_link

test "a restore never overwrites what has the old name" with scenarios {
  with_files([(each("a", "a/inside"), "old")], () => {
    _ = run_ok("put a")
    occupant = each(Occupant.all)
    on_disk(() => match occupant {
      :file => io.save("a", "new")
      :empty_folder => io.make_folders("a")
      :dangling_link => file_details.make_symlink("nothing", "a")
    })

    before = (tree(), tree(can))
    restored = run_command("restore a")
    expect restored.exit_code == 1 and restored.stdout == ""
    expect restored.stderr.starts_with("trash: /here/a (ID 1) stays in the trash: /here/a ")
    expect (tree(), tree(can)) == before
  })
}

test "a folder comes back before what was removed from it" with scenarios {
  with_files([("d/e/a", "A"), ("d/b", "B")], () => {
    _ = run_ok("put d/e/a d/e d")
    expect run_ok("restore d/e/a d d/e").lines()
      == ["restored /here/d", "restored /here/d/e", "restored /here/d/e/a"]
    expect tree() == "d/ d/b=B d/e/ d/e/a=A"
  })
}

test "a path may lead through a link" with scenarios {
  with_files([("d/e/a", "A")], () => {
    on_disk(() => file_details.make_symlink("d/e", "link"))
    _ = run_ok("put link/a")
    path = each("link/a", "d/e/a", "link/../e/a", "link/gone/../a")
    expect run_ok("restore {path}") == "restored /here/d/e/a\n"
  })
}

test "a tree that's given as link/ takes in what was removed through the link" with scenarios {
  with_files([("d/a", "A")], () => {
    on_disk(() => file_details.make_symlink("d", "link"))
    _ = run_ok("put link/a")
    expect machine.listed("link/") == [("1", "/here/d/a")]

    // With no slash, it's the link that's meant.
    expect run_command("restore --tree link") == refused("nothing in the trash matches link")
    expect run_ok("restore --tree link/") == "restored /here/d/a\n"
  })
}

test "parents that are gone are rebuilt, with their permissions" with scenarios {
  with_files([("d/e/a", "A")], () => {
    on_disk(() => {
      file_details.chown("d", none, 7)
      file_details.chmod("d", 0o2770)
      file_details.chmod("d/e", 0o700)
    })

    _ = run_ok("put d/e/a")
    on_disk(() => io.remove_tree("d"))
    expect run_ok("restore d/e/a").lines()
      == ["rebuilt /here/d", "rebuilt /here/d/e", "restored /here/d/e/a"]
    expect tree() == "d/ d/e/ d/e/a=A"
    on_disk(() => {
      expect file_details.metadata("d", false) is some(d) and d.mode == 0o2770 and d.group == 7
      expect file_details.metadata("d/e", false)?.mode == 0o700
    })
  })
}

fn main_as_user_5() -> u8 {
  with Process = FakeProcess { own_user: 5, own_group: 5 } { main() }
}

test "a rebuilt folder gives its group nothing if that isn't the old group" with scenarios {
  machine.with_machine(main_as_user_5, [("d/a", "A")], () => {
    on_disk(() => {
      for path in [".", "d", "d/a"] { file_details.chown(system.any_path(path), 5, 7) }
      file_details.chmod("d", 0o2775)
    })

    main_host().edit_disk(disk => { (disk.user, disk.group) = (5, 5) })
    _ = run_ok("put d/a")
    on_disk(() => io.remove("d"))
    _ = run_ok("restore d/a")
    on_disk(() => {
      expect file_details.metadata("d", false) is some(d) and d.mode == 0o705 and d.group == 5
    })
  })
}

test "a search for a parent passes over a folder that can't be read" with scenarios {
  with_files([("d/a", "A"), ("private/b", "B")], () => {
    _ = run_ok("put d/a")
    mode = each(0o000, 0o300, 0o600)
    on_disk(() => {
      io.remove("d")
      file_details.chmod("private", mode)
    })

    expect run_ok("restore --tree d") == "rebuilt /here/d\nrestored /here/d/a\n"
  })
}

test "only a folder that can be trusted takes the place of a parent" with scenarios {
  with_files([("d/a", "A"), ("other/b", "B")], () => {
    _ = run_ok("put d/a")
    occupant = each("file", "link", "another user's")
    on_disk(() => {
      io.remove("d")
      match occupant {
        "file" => io.save("d", "new")
        "link" => file_details.make_symlink("other", "d")
        else => {
          io.make_folders("d")
          file_details.chown("d", 7, none)
        }
      }
    })

    before = tree()
    expect run_command("restore d/a").stderr.contains("/here/d/a (ID 1) stays in the trash")
    expect tree() == before and tree("{can}/items") == "1=A"
  })
}

test "part of a trashed folder comes back, and the rest stays" with scenarios {
  with_files([("d/e/a", "A"), ("d/e/b", "B"), ("d/f/c", "C")], () => {
    on_disk(() => file_details.chmod("d/e", 0o700))
    _ = run_ok("put d")
    expect run_ok("restore d/e/a d/f/c d/f").lines()
      == ["rebuilt /here/d", "rebuilt /here/d/e", "restored /here/d/e/a", "restored /here/d/f"]
    expect tree() == "d/ d/e/ d/e/a=A d/f/ d/f/c=C"
    expect tree("{can}/items") == "1/ 1/e/ 1/e/b=B"
    on_disk(() => { expect file_details.metadata("d/e", false)?.mode == 0o700 })
  })
}

test "a path's newest version may be inside a trashed folder" with scenarios {
  with_files([("d/a", "1"), ("d/b", "B")], () => {
    _ = run_ok("put d/a d/b")
    write_file("d/a", "2")
    _ = run_ok("put d")
    _ = run_ok("restore d/a d/b")
    expect tree() == "d/ d/a=2 d/b=B"
  })
}

test "what a trashed link leads to isn't part of the trash" with scenarios {
  with_files([("d/a", "A"), ("outside/b", "B")], () => {
    on_disk(() => file_details.make_symlink("/here/outside", "d/link"))
    _ = run_ok("put d")
    path = each("d/link/b", "d/a/b", "d/nothing")
    expect run_command("restore {path}") == refused("nothing in the trash matches {path}")
    expect tree() == "outside/ outside/b=B"
  })
}

test "a listing can be narrowed to a path, and can look inside folders" with scenarios {
  with_files([("d/e/a", "1"), ("dd", "")], () => {
    _ = run_ok("put d/e/a dd")
    write_file("d/e/a", "22")
    _ = run_ok("put d")
    expect run_ok("list d/e").lines()[1..] == [
      " 1  2027-03-01 09:00:00  file, 1 byte     /here/d/e/a",
      " 3  2027-03-01 09:00:00  folder, 1 entry  /here/d/e",
    ]
    expect run_ok("list --id 3 --contents").lines()[1..] == [
      " 3  2027-03-01 09:00:00  folder, 1 entry  /here/d",
      " 3  2027-03-01 09:00:00  folder, 1 entry  /here/d/e",
      " 3  2027-03-01 09:00:00  file, 2 bytes    /here/d/e/a",
    ]
  })
}

test "--tree pieces a folder together from separate deletions" with scenarios {
  with_files([("d/e/a", "A"), ("d/e/b", "B"), ("d/c", "C"), ("dd", "")], () => {
    for path in ["d/e/a", "dd", "d/e", "d/c"] { _ = run_ok("put {path}") }
    expect run_command("restore d")
      == refused("d isn't in the trash, but --tree restores what was below it")
    expect run_command("restore --tree ''").exit_code == 2
    if each(true, false) { _ = run_ok("put d") } else { on_disk(() => io.remove("d")) }
    _ = run_ok("restore --tree d")
    expect tree() == "d/ d/c=C d/e/ d/e/a=A d/e/b=B"
  })
}

test "of several deletions of one path, --tree restores the newest" with scenarios {
  with_files([("a", "1")], () => {
    _ = run_ok("put a")
    write_file("a", "2")
    _ = run_ok("put a")
    expect run_command("restore --tree .") == CommandResult {
      ..refused("/here/a (ID 1) stays in the trash: /here/a exists"),
      stdout: "restored /here/a\n",
    }

    expect tree() == "a=2" and tree("{can}/items") == "1=1"
  })
}

test "all that was removed in an afternoon comes back, and nothing else" with scenarios {
  with_files([("d/morning", ""), ("d/e/a", "A"), ("d/b", "B"), ("c", "C"), ("evening", "")], () => {
    // That's at 09:00, 11:00, 13:00, 15:00, 17:00 and 19:00.
    for path in ["d/morning", "d/e/a", "d/e", "c", "d", "evening"] {
      _ = run_ok("put {path}")
      move_clock(2h)
    }

    expect run_ok("list --since 11:00 --until 17:00").lines().size == 5
    expect run_command("restore --until yesterday")
      == refused("nothing in the trash was removed in that period")
    expect run_command("restore --since 17:00 --until 11:00").exit_code == 2
    expect run_command("restore --since noon").exit_code == 2
    _ = run_ok("restore --since 11:00 --until 17:00 d")
    expect tree() == "d/ d/b=B d/e/ d/e/a=A"
    expect run_ok("restore --since 7h --until 3h") == "restored /here/c\n"
  })
}

test "parents come first even if the clock was set back" with scenarios {
  with_files([("d/a", "A")], () => {
    _ = run_ok("put d/a")
    move_clock(-1h)
    _ = run_ok("put d")
    expect run_ok("restore --since today") == "restored /here/d\nrestored /here/d/a\n"
  })
}

test "an item goes to a can on its own file system" with scenarios {
  with_files([("disk/d/a", "A"), ("/tmp/b", "B"), ("c", "C")], () => {
    main_host().edit_disk(disk => disk.mount("disk"))
    _ = run_ok("put disk/d/a /tmp/b c")
    expect tree("disk/{can}/items") == "1=A"
    expect tree("/tmp/{can}/items") == "2=B"
    expect tree("{can}/items") == "3=C"
    expect run_ok("list").lines().size == 4
    _ = run_ok("restore --since today")
    expect tree() == "c=C disk/ disk/d/ disk/d/a=A" and tree("/tmp") == "b=B"
  })
}

test "a can is in the highest folder that the user may write, and moves with it" with scenarios {
  with_files([("/tmp/mine/d/a", "A")], () => {
    on_disk(() => file_details.chmod("/tmp", 0o555))
    _ = run_ok("put /tmp/mine/d/a")
    expect tree("/tmp/mine/{can}/items") == "1=A"
    on_disk(() => {
      file_details.chmod("/tmp", 0o755)
      io.rename("/tmp/mine", "/tmp/moved")
    })

    expect run_ok("restore --tree /tmp/moved") == "restored /tmp/moved/d/a\n"
  })
}

test "a can whose folder moved and left a link behind still matches paths" with scenarios {
  with_files([("/tmp/mine/a", "A"), ("/tmp/mine/b", "B")], () => {
    on_disk(() => file_details.chmod("/tmp", 0o555))
    _ = run_ok("put /tmp/mine/a")
    on_disk(() => {
      file_details.chmod("/tmp", 0o755)
      io.rename("/tmp/mine", "/tmp/moved")
      file_details.make_symlink("moved", "/tmp/mine")
      file_details.chmod("/tmp", 0o555)
    })

    _ = run_ok("put /tmp/moved/b")
    expect run_ok("restore /tmp/moved/b") == "restored /tmp/moved/b\n"
    expect machine.listed("") == [("1", "/tmp/moved/a")]
  })
}

test "a tree takes in the items of a can that comes back with it" with scenarios {
  with_files([("/tmp/mine/a", "A")], () => {
    on_disk(() => file_details.chmod("/tmp", 0o555))
    _ = run_ok("put /tmp/mine/a")
    on_disk(() => file_details.chmod("/tmp", 0o755))
    _ = run_ok("put /tmp/mine")
    expect run_ok("restore --tree /tmp/mine") == "restored /tmp/mine\nrestored /tmp/mine/a\n"
  })
}

test "a damaged index isn't overwritten, and doesn't stop a restore" with scenarios {
  with_files([("a", "A"), ("b", "B")], () => {
    _ = run_ok("put a")
    write_file("{can}/index.json", "torn")
    expect run_command("put b").stderr.contains("index.json is damaged")
    expect run_command("restore a").stdout == "restored /here/a\n"
    expect tree() == "a=A b=B" and read_file("{can}/index.json") == "torn"
  })
}

test "once the index is lost, a new ID is still above those in the can" with scenarios {
  with_files([("a", "A"), ("b", "B")], () => {
    _ = run_ok("put a")
    scenarios.remove_file("{can}/index.json")
    _ = run_ok("put b")
    expect machine.listed("") == [("1", "/here/a"), ("2", "/here/b")]
  })
}

test "an ID that two deletions have restores neither, until a path tells them apart"
    with scenarios {
  with_files([("a", "A"), ("/tmp/b", "B")], () => {
    _ = run_ok("put /tmp/b")
    scenarios.remove_file("{can}/index.json")
    _ = run_ok("put a")
    write_file("/tmp/c", "C")
    _ = run_ok("put /tmp/c")
    expect run_command("restore --id 1")
      == refused("more than one deletion has the ID 1, so give its path too")
    expect run_ok("restore --id 1 a") == "restored /here/a\n"
  })
}

test "an item follows its folder, wherever that has moved" with scenarios {
  with_files([("d/e/a", "A"), ("far/away/b", "B")], () => {
    _ = run_ok("put d/e/a")
    (from, to, expected) =
      each(("d/e", "d/f", "d/f/a"), ("d", "g", "g/e/a"), ("d/e", "far/away/h", "far/away/h/a"))

    on_disk(() => {
      io.Folder.open_to_edit(".").rename(from, to)
      io.make_folders("d/e")  // This one only has the old name.
    })

    expect run_ok("restore d/e/a") == "restored /here/{expected}\n"
  })
}

test "a parent that's gone is rebuilt inside a grandparent that was renamed" with scenarios {
  with_files([("d/e/a", "A")], () => {
    _ = run_ok("put d/e/a")
    on_disk(() => {
      io.remove("d/e")
      io.make_folders("unrelated")  // This gets the inode that d/e had.
      io.rename("d", "g")
    })

    _ = run_ok("restore d/e/a")
    expect tree() == "g/ g/e/ g/e/a=A unrelated/"
  })
}

test "a tree is pieced together when it was renamed between deletions" with scenarios {
  with_files([("d/e/a", "A"), ("d/b", "B")], () => {
    _ = run_ok("put d/e/a")
    on_disk(() => io.rename("d/e", "d/f"))
    _ = run_ok("put d/b")
    on_disk(() => io.rename("d", "g"))
    _ = run_ok("put g")
    (request, expected) =
      each(("--since today", "g/ g/b=B g/f/ g/f/a=A"), ("--id 1", "g/ g/f/ g/f/a=A"))

    _ = run_ok("restore {request}")
    expect tree() == expected
  })
}

test "two trees that had the same path aren't mixed" with scenarios {
  with_files([("d/a", "A")], () => {
    _ = run_ok("put d/a d")
    write_file("d/b", "B")
    _ = run_ok("put d")
    restored = run_command("restore --tree d")
    expect restored.stderr.contains("(ID 1) stays in the trash: so does its folder (ID 2)")
    expect tree() == "d/ d/b=B"

    // By itself, the file can only mean the folder that's there.
    expect run_ok("restore d/a") == "restored /here/d/a\n"
  })
}

test "without times of birth, a folder isn't known by its inode alone" with scenarios {
  machine.with_machine(main, [("d/e/a", "A"), ("f/b", "B")], () => {
    _ = run_ok("put d/e/a f/b")
    on_disk(() => {
      io.remove("f")
      io.make_folders("unrelated")
      io.rename("d", "g")
    })

    _ = run_ok("restore d/e/a f/b")
    expect tree() == "f/ f/b=B g/ g/e/ g/e/a=A unrelated/"
  })
}

test "the rest of a folder joins the folder that was rebuilt for its parts" with scenarios {
  with_files([("d/e/a", "A"), ("d/e/b", "B"), ("d/c", "C"), ("d/old", "O")], () => {
    _ = run_ok("put d/old d")
    _ = run_ok("restore d/e/a")
    name = each("d", "renamed")
    if name != "d" { on_disk(() => io.rename("d", "renamed")) }
    _ = run_ok("restore d")
    _ = run_ok("restore d/old")
    expect tree(name) == "c=C e/ e/a=A e/b=B old=O"
    expect tree(can).ends_with("items/ records/")
  })
}

test "a folder and its stand-in are one tree, even when both were trashed" with scenarios {
  with_files([("d/a", "A"), ("d/b", "B")], () => {
    for command in ["put d", "restore d/a", "put d", "restore --tree d"] { _ = run_ok(command) }
    expect tree() == "d/ d/a=A d/b=B"
    expect run_ok("list") == ""
  })
}

test "another folder is only filled with --merge, which overwrites nothing" with scenarios {
  with_files([("d/e/a", "old"), ("d/e/b", "B"), ("d/c/x", "X")], () => {
    _ = run_ok("put d")
    write_file("d/e/a", "new")
    write_file("d/c", "file")
    expect run_command("restore d").stderr.contains("/here/d is another folder")
    expect run_command("restore d --merge") == CommandResult {
      exit_code: 1,
      stdout: "restored /here/d/e/b\n",
      stderr: "trash: /here/d/c (ID 1) stays in the trash: /here/d/c exists\n"
        + "trash: /here/d/e/a (ID 1) stays in the trash: /here/d/e/a exists\n",
    }

    expect tree() == "d/ d/c=file d/e/ d/e/a=new d/e/b=B"
    expect tree("{can}/items") == "1/ 1/c/ 1/c/x=X 1/e/ 1/e/a=old"
  })
}

test "one merge brings back a tree that was removed in several steps" with scenarios {
  with_files(
    [("site/index.html", "home"), ("site/css/a.css", "a"), ("site/css/b.css", "b")],
    () => {
      _ = run_ok("put site/index.html site/css/a.css site/css site")
      write_file("site/css/new.css", "new")
      unmerged = run_command("restore --tree site")
      expect unmerged.exit_code == 1
        and unmerged.stdout == ""
        and unmerged.stderr.contains("--merge")
      expect run_ok("restore {each("--tree site", "--since 1h")} --merge").lines() == [
        "restored /here/site",
        "restored /here/site/css/b.css",
        "restored /here/site/css",
        "restored /here/site/index.html",
        "restored /here/site/css/a.css",
      ]
      expect tree("site") == "css/ css/a.css=a css/b.css=b css/new.css=new index.html=home"
      expect run_command("list site") == refused("nothing in the trash matches site")
    },
  )
}

test "in a merge, a name that's taken doesn't hold back the others" with scenarios {
  with_files(
    [
      ("docs/old/a.txt", "a"),
      ("docs/old/b.txt", "b"),
      ("docs/old/c.txt", "c"),
      ("docs/d.txt", "d"),
    ],
    () => {
      _ = run_ok("put docs/old/a.txt docs/old/b.txt docs/d.txt docs/old docs")
      write_file("docs/old/b.txt", "new")
      restored = run_command("restore --since 1h docs --merge")
      expect restored.exit_code == 1
      expect restored.stderr
        == "trash: /here/docs/old/b.txt (ID 2) stays in the trash: /here/docs/old/b.txt exists\n"
      expect tree("docs") == "d.txt=d old/ old/a.txt=a old/b.txt=new old/c.txt=c"
      expect tree("{can}/items") == "2=b"
    },
  )
}

test "in a merge, the newest deletion of a path wins, though it's printed last" with scenarios {
  with_files([("d/e/a", "old"), ("d/b", "B")], () => {
    _ = run_ok("put d/b d/e")
    write_file("d/e/a", "newest")
    write_file("d/e/f/c", "C")
    _ = run_ok("put d/e/f/c d/e/f d/e/a d/e d")
    write_file("d/e/built", "")
    merged = run_command("restore --tree d --merge")
    expect merged.stderr == "trash: /here/d/e/a (ID 2) stays in the trash: /here/d/e/a exists\n"
    expect merged.stdout.replace("restored /here/", "").lines()
      == ["d", "d/e", "d/b", "d/e/a", "d/e/f", "d/e/f/c"]
    expect tree("d") == "b=B e/ e/a=newest e/built= e/f/ e/f/c=C"
  })
}

test "an item follows its renamed folder into the one that it was merged into" with scenarios {
  with_files([("d/a", "A"), ("d/b", "B")], () => {
    _ = run_ok("put d/a")
    on_disk(() => io.rename("d", "g"))
    _ = run_ok("put g")
    write_file("g/c", "C")
    for command in each("restore --tree g --merge", "restore g --merge; restore d/a").split(';') {
      _ = run_ok(command)
    }

    expect tree() == "g/ g/a=A g/b=B g/c=C"
  })
}

test "the rest of a folder follows its stand-in into the one that took that" with scenarios {
  with_files([("d/a", "A"), ("d/b", "B")], () => {
    for command in ["put d", "restore d/a", "put d"] { _ = run_ok(command) }
    write_file("d/c", "C")
    _ = run_ok("restore --id 2 --merge")
    on_disk(() => io.rename("d", "g"))
    _ = run_ok("restore --id 1")
    expect tree() == "g/ g/a=A g/b=B g/c=C"
  })
}

test "--as restores one item beside what has its name, and overwrites nothing" with scenarios {
  with_files([("d/a", "old"), ("b", "B")], () => {
    _ = run_ok("put d b")
    write_file("d/a", "new")
    expect run_command("restore d b --as c") == refused("--as takes one item, but 2 match")
    for path in ["d/a", "d", ".", "gone/a", "{can}/items/9", "/tmp/a"] {
      expect run_command("restore d/a --as {path}").exit_code == 1
    }

    expect run_ok("restore d/a --as d/a.old") == "restored /here/d/a.old\n"
    expect tree() == "d/ d/a=new d/a.old=old"
  })
}

test "after --as, an item goes into its own folder and not the stand-in beside it" with scenarios {
  with_files([("d/a", "A"), ("d/b", "B"), ("d/c", "C")], () => {
    for command in [
      "put d/a d",
      "restore d/b",
      "put d/b",
      "restore --id 2 --as g",
      "restore d/a d/b",
    ] {
      _ = run_ok(command)
    }

    expect tree() == "d/ d/b=B g/ g/a=A g/c=C"
  })
}

test "a folder that comes back beside its stand-in is a folder of its own" with scenarios {
  with_files([("d/a", "A"), ("d/b", "B"), ("unrelated", "")], () => {
    for command in ["put unrelated d", "restore d/a", "restore d --as g"] { _ = run_ok(command) }
    write_file("g/a", "other")
    name = each("d", "g")
    _ = run_ok("put {name}")
    expect run_ok("restore {name}") == "restored /here/{name}\n"
    _ = run_ok("put d/a g/a")
    expect run_ok("restore d/a") == "restored /here/d/a\n"
    expect tree() == "d/ d/a=A g/ g/b=B"
  })
}

test "so is one that comes back inside another, when its stand-in has moved out" with scenarios {
  with_files([("d/e/a", "A"), ("d/e/b", "B"), ("unrelated", "")], () => {
    for command in ["put unrelated d", "restore d/e/a"] { _ = run_ok(command) }
    on_disk(() => {
      io.rename("d/e", "kept")
      io.remove("d")
    })

    for command in ["restore d", "put kept", "restore kept"] { _ = run_ok(command) }
    expect tree() == "d/ d/e/ d/e/b=B kept/ kept/a=A"
  })
}

test "an item can be asked for by its folder's new name" with scenarios {
  with_files([("d/e/a", "A"), ("d/f/b", "B")], () => {
    _ = run_ok("put d/e/a d/f")
    on_disk(() => io.rename("d", "g"))
    write_file("d/e/a", "another folder's")
    _ = run_ok("put d/e/a")
    expect run_ok("list g").lines().size == 3
    _ = run_ok("restore g/e/a g/f/b")
    expect tree() == "d/ d/e/ g/ g/e/ g/e/a=A g/f/ g/f/b=B"
  })
}

test "a folder's new name doesn't stand for another folder that has its old path" with scenarios {
  with_files([("d/e/x", "X")], () => {
    _ = run_ok("put d/e/x")
    on_disk(() => {
      io.rename("d/e", "g")
      io.remove("d")
      io.rename("g", "d")
    })

    write_file("d/e/a", "A")
    _ = run_ok("put d/e/a")
    expect run_command("restore d/a") == refused("nothing in the trash matches d/a")
    expect run_ok("restore d/x") == "restored /here/d/x\n"
  })
}

test "--tree takes in what was removed from a folder before it moved into the tree" with scenarios {
  with_files([("old/e/a", "A"), ("old/b", "B"), ("g/c", "C"), ("other/x", "X")], () => {
    _ = run_ok("put old/e/a old/e other/x")
    on_disk(() => io.rename("old", "g/new"))
    if each(true, false) { _ = run_ok("put g") }
    _ = run_ok("restore --tree g")
    expect tree() == "g/ g/c=C g/new/ g/new/b=B g/new/e/ g/new/e/a=A other/"
  })
}

test "an item that joins a tree brings in what was removed from its own folders" with scenarios {
  with_files([("f/a", "A"), ("d/e/b", "B"), ("g/c", "C")], () => {
    _ = run_ok("put f/a")
    on_disk(() => io.rename("f", "d/e/f"))
    _ = run_ok("put d/e")
    on_disk(() => io.rename("d", "g/d"))
    expect machine.listed("g") == [("1", "/here/f/a"), ("2", "/here/d/e")]
  })
}

test "--tree takes in what was removed from a folder that it rebuilds in the tree" with scenarios {
  with_files([("d/a", "A"), ("d/b", "B")], () => {
    _ = run_ok("put d/a")
    on_disk(() => io.rename("d", "g"))
    _ = run_ok("put g/b")
    on_disk(() => io.remove("g"))
    expect run_ok("restore --tree g").lines()
      == ["rebuilt /here/g", "restored /here/g/b", "restored /here/g/a"]
    expect tree() == "g/ g/a=A g/b=B"
  })
}

test "an item that joins the tree late is reported if it can't come back" with scenarios {
  with_files([("d/a", "old")], () => {
    _ = run_ok("put d/a")
    on_disk(() => io.rename("d", "g"))
    write_file("g/a", "new")
    _ = run_ok("put g/a")
    on_disk(() => io.remove("g"))
    expect run_command("restore --tree g") == CommandResult {
      ..refused("/here/d/a (ID 1) stays in the trash: /here/g/a exists"),
      stdout: "rebuilt /here/g\nrestored /here/g/a\n",
    }
  })
}

test "an item doesn't stay if an older one brings its folder back by a free name" with scenarios {
  with_files([("d/a", "A"), ("d/b", "B")], () => {
    _ = run_ok("put d/a")
    on_disk(() => io.rename("d", "g"))
    _ = run_ok("put g/b")
    on_disk(() => io.remove("g"))
    write_file("g", "file")
    expect run_ok("restore --since 1h").lines()
      == ["rebuilt /here/d", "restored /here/d/a", "restored /here/d/b"]
    expect tree() == "d/ d/a=A d/b=B g=file"
  })
}

test "an old deletion that can't be looked into doesn't hold up a newer one" with scenarios {
  with_files([("d/e/a", "old"), ("b", "B")], () => {
    on_disk(() => file_details.chmod("d/e", 0o000))
    _ = run_ok("put d")
    write_file("d/e/a", "new")
    _ = run_ok("put d/e/a b")
    expect run_ok("restore d/e/a b") == "restored /here/b\nrestored /here/d/e/a\n"
  })
}

test "whatever a trashed folder's mode, the other deletions are listed and restored"
    with scenarios {
  machine.with_machine(main, [("d/e/a", "old"), ("b", "B")], () => {
    mode = each(0..8) << 6
    on_disk(() => file_details.chmod("d/e", mode))
    _ = run_ok("put d")
    write_file("d/e/a", "new")
    _ = run_ok("put d/e/a b")
    rows = machine.listed("{each("", "--contents")} {each("d/e/a", "d/e", "d")} b")
    expect rows.has(("2", "/here/d/e/a")) and rows.has(("3", "/here/b"))

    // A tree asks for the old one too, whose name is taken if it's there.
    (options, exit_code) = each(("", 0), ("--tree", 1), ("--since 1h --merge", 1))
    expect run_command("restore {options} d/e/a b").exit_code == exit_code
    expect read_file("d/e/a") == "new" and read_file("b") == "B"
  })
}

test "permissions that stop one move don't stop the others" with scenarios {
  machine.with_machine(
    main,
    [("locked/a", "A"), ("unreadable/b", "B"), ("d/c", "C"), ("e", "E")],
    () => {
      on_disk(() => {
        file_details.chmod("locked", 0o555)
        file_details.chmod("unreadable", 0o300)
      })

      expect run_command("put locked/a unreadable d/c e").stderr.lines()
        == ["trash: can't trash locked/a: access is denied"]
      expect run_ok("list").lines().size == 4
      on_disk(() => file_details.chmod("d", 0o555))
      restored = run_command("restore --since today")
      expect restored.stdout == "restored /here/e\nrestored /here/unreadable\n"
      expect restored.stderr.starts_with("trash: /here/d/c (ID 3) stays in the trash")
    },
  )
}
