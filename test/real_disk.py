#!/usr/bin/env python3
"""Tries the built program, $PROGRAM, with real kills, a large tree and an ACL."""
import os
import struct
import subprocess

os.mkdir("home")
os.chdir("home")
HOME = os.getcwd()
ENVIRONMENT = {**os.environ, "HOME": HOME, "PWD": HOME}
PROGRAM = os.environ["PROGRAM"]
ITEMS = f".tree-trash-{os.geteuid()}/items"


def trash(*arguments):
    return subprocess.check_output([PROGRAM, *arguments], env=ENVIRONMENT, text=True)


def kill_when(is_under_way, *arguments):
    process = subprocess.Popen([PROGRAM, *arguments], env=ENVIRONMENT, stdout=subprocess.DEVNULL)
    while process.poll() is None and not is_under_way():
        pass
    process.kill()
    process.wait()


def expect_each_is_in_one_place(paths):
    rows = [line.split() for line in trash("list").splitlines()[1:]]
    held = {os.path.relpath(row[-1]): f"{ITEMS}/{row[0]}" for row in rows}
    assert len(held) == len(rows)
    for path in paths:
        assert os.path.exists(path) != (path in held), path
        with open(held.get(path, path)) as file:
            assert file.read() == path


def test_kills_and_size():
    paths = [f"tree/{folder}/{file}" for folder in range(100) for file in range(100)]
    for path in paths:
        os.makedirs(os.path.dirname(path), exist_ok=True)
        with open(path, "w") as file:
            file.write(path)

    kill_when(lambda: not os.path.exists(paths[3000]), "put", *paths)
    expect_each_is_in_one_place(paths)
    if rest := [path for path in paths if os.path.exists(path)]:
        trash("put", *rest)

    for folder in range(0, 100, 2):
        os.rmdir(f"tree/{folder}")
    kill_when(lambda: os.path.exists(paths[6000]), "restore", "--since", "1h")
    expect_each_is_in_one_place(paths)
    if trash("list"):
        trash("restore", "--tree", "tree")
    assert trash("list") == ""
    expect_each_is_in_one_place(paths)


def test_one_merge_brings_back_a_large_tree():
    folders = [f"site/{folder}" for folder in range(500)]
    paths = [f"{folder}/{file}" for folder in folders for file in "ab"]
    for path in paths:
        os.makedirs(os.path.dirname(path), exist_ok=True)
        with open(path, "w") as file:
            file.write(path)

    trash("put", *paths[::2], *folders, "site")
    for folder in folders:
        os.makedirs(folder)
    trash("restore", "--tree", "site", "--merge")
    assert trash("list") == ""
    expect_each_is_in_one_place(paths)


def share(path, kind):
    """Sets the access or default ACL, and returns whether the disk has those."""
    # The owner and user 12345 may do anything, and the group and others may do nothing.
    entries = [(0x01, 7, -1), (0x02, 7, 12345), (0x04, 0, -1), (0x10, 7, -1), (0x20, 0, -1)]
    acl = struct.pack("<I", 2) + b"".join(struct.pack("<HHi", *entry) for entry in entries)
    try:
        os.setxattr(path, f"system.posix_acl_{kind}", acl)
    except OSError as error:
        print(f"this disk has no ACLs: {error}")
        return False
    return True


def test_a_rebuilt_folder_does_not_gain_an_acls_mask():
    os.makedirs("shared/part")
    if not share("shared", "access"):
        return

    trash("put", "shared")
    trash("restore", "shared/part")
    assert os.stat("shared").st_mode & 0o777 == 0o700


def test_a_rebuilt_folder_lets_in_nobody_that_the_old_one_kept_out():
    # A can gets its top's default ACL when it's made.
    if not share(os.path.dirname(ITEMS), "default"):
        return

    for group in range(8):
        folder, mode = f"private{group}", 0o700 | group << 3
        os.makedirs(f"{folder}/part")
        os.chmod(folder, mode)
        trash("put", folder)
        trash("restore", f"{folder}/part")
        # With an ACL, the group's bits are the most that user 12345 may do.
        has_acl = "system.posix_acl_access" in os.listxattr(folder)
        assert os.stat(folder).st_mode & 0o777 == (0o700 if has_acl else mode), oct(mode)


test_kills_and_size()
test_one_merge_brings_back_a_large_tree()
test_a_rebuilt_folder_does_not_gain_an_acls_mask()
test_a_rebuilt_folder_lets_in_nobody_that_the_old_one_kept_out()
