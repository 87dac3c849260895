// Links give one place many paths. These tests try each of them.
import file_details
import io
import server/scenarios { write_file }
import ./machine { listed, on_disk, run_ok, tree }
import ./main

// The can is at /tmp/new/top, but was first used at /tmp/old/top, and /tmp/old is now a link.
fn with_moved_can(scene: fn()) {
  machine.with_machine(main.main, [("/tmp/old/top/first", "")], () => {
    on_disk(() => {
      file_details.chmod("/tmp/old", 0o555)
      file_details.chmod("/tmp", 0o555)
    })

    _ = run_ok("put /tmp/old/top/first")
    _ = run_ok("restore --id 1")
    on_disk(() => {
      file_details.chmod("/tmp", 0o755)
      io.rename("/tmp/old", "/tmp/new")
      file_details.make_symlink("new", "/tmp/old")
      file_details.make_symlink("/tmp/old/top", "top")
      file_details.make_symlink("/tmp/new/top/d", "d")
      file_details.chmod("/tmp", 0o555)
    })

    scene()
  })
}

const folders: [Str] = ["/tmp/new/top/d", "/tmp/old/top/d", "top/d", "d", "d/../d"]

test "an item is found by every path that leads to its place" with scenarios {
  with_moved_can(() => {
    write_file("/tmp/new/top/d/a", "A")
    _ = run_ok("put {each(folders)}/a")
    folder = each(folders)
    request = each("{folder}/a", "--tree {folder}/", "--tree {folder}/.", "--tree {folder}/../..")
    expect listed(request.trim_prefix("--tree")) == [("2", "/tmp/new/top/d/a")]
    _ = run_ok("restore {request}")
    expect tree("/tmp/new/top") == "d/ d/a=A first="
  })
}

// Each name in /tmp/x and /tmp/y is on the way for some HOME, and has nothing to do with another.
test "whatever is trashed can be restored, however HOME leads to the home folder" with scenarios {
  machine.with_machine(main.main, [("/tmp/x/home/a", "A"), ("/tmp/y/other/b", "B")], () => {
    on_disk(() => {
      file_details.make_symlink("home", "/tmp/x/near")
      file_details.make_symlink("../x/near", "/tmp/y/chain")
      file_details.make_symlink("/tmp/x", "/tmp/y/above")
    })

    (home, way) = each(
      ("x/home/", "x x/home"),
      ("x/near", "x x/home x/near"),
      ("y/chain", "x x/home x/near y y/chain"),
      ("y/above/near", "x x/home x/near y y/above"),
      ("y/other/../../x/home", "x x/home y y/other"),
    )

    name = each("x", "x/home", "x/home/a", "x/near", "y", "y/chain", "y/above", "y/other")
    before = tree("/tmp")
    is_trashed = scenarios.run_command("HOME=/tmp/{home} put /tmp/{name}").exit_code == 0
    if is_trashed { _ = run_ok("HOME=/tmp/{home} restore /tmp/{name}") }
    expect tree("/tmp") == before
    expect is_trashed == not way.words().has(name)
  })
}
