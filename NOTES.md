# Notes

## Open questions
- **May a restore unlock a read-only folder in the trash?** Linux won't move one, or anything out of it.
  So with `d/ro` read-only, `put d; restore d` works, but after `restore d/a`, or a failed
  `restore d/ro/b`, the rest of `d/ro` stays, with exit code 1, until the user runs `chmod` in the can.
  Unlocking it would change an item's mode for a moment, and a kill could leave it so.
- **Should a can that's out of sight be reported?** That's one whose disk is unmounted, whose folder was
  moved or is itself in the trash, or that a removed index knew. It's only found from a path or a
  working folder inside its folder. Otherwise `--since` passes over its items and exits with 0, despite
  rule 8. Reporting it would fail every restore while a disk is unplugged.
- **Should a merge print its lines in the order of the IDs, as every other restore does?** The ticket
  on merges lists `site/css/a.css` (ID 2) after `site/index.html` (ID 1), so they're printed that way,
  by the rule below. Plain order would be simpler: just the loop of `Restorer.restore_all`.
- **Should every new name of a folder work in a request?** Two kinds don't, and the old path has to be
  given: the name under which a renamed folder was trashed in its turn (`put d/a; mv d g; put g`, and
  then `restore g/a`), and that of a renamed stand-in for a folder deep inside an item (`put d;
  restore d/e/a; mv d/e d/f`, and then `restore d/f/b`, or `--tree d/f`). If something else matches,
  `--tree d/f` exits with 0 without `b`, despite rule 8. Finding those names would take a search of the
  whole can for each path.
- **Should a folder ever be merged into a stand-in that has another name?** It is now, so that the rest
  follows a renamed stand-in. But if the original was only away, as in `put d/a; mv d /tmp; restore d/a;
  mv /tmp/d g`, then `put g; restore g` empties `g` into `d`. So it does if a restore is killed just
  after it has brought a folder back beside its stand-in. Merging only by the same name would end that.
- **Should a folder get its own permissions back once all of it is restored?** After `put d;
  restore d/a; restore d`, the stand-in stays, and the ACL, attributes and times of `d` are gone for good.
- **Should an item follow its folder into a desktop's trash?** It does now, as into any other place.
- **Should `--tree link` follow the link, as `--tree link/` does?** Now it says that nothing matches.
- **Should `--since 'yesterday 12:00' --until 18:00` end yesterday?** A bare time is always today's.

## Rules that must always hold
1. A restore never overwrites something that has the old name now.
2. Trashing a symbolic link leaves its target alone.
3. After a kill, each of my items is in its place, or in the trash with its origin known.
4. Nothing of mine is ever destroyed. It's only moved.
5. An item goes back into the folder that it came from, even if that was renamed. If the folder is
   gone, it's rebuilt first.
6. I can tell every deletion from the others, and a restore brings back only what I asked for.
7. One restore of a tree or a period brings back all of it that can come back. Running it again
   straight away brings back nothing more.
8. A restore never exits with 0 while something that I asked for stays in the trash.

## Other rules
- An item follows its renamed folder, even if a new folder has the old name.
- Of several deletions of one path, a restore brings back the newest. The others stay in the trash,
  and it says so.
- Outside the home folder's file system, or outside the home folder, the can is in the highest folder
  above the item that's on the same mount and that the user may write, as in `/tmp/.tree-trash-1000`.
- `put link/` trashes the link, and not its target. `.`, `..`, `/`, a can, the home folder, and any
  folder or link on HOME's way to it are refused. One operand that fails doesn't stop the others.
  One whose folder is replaced while `put` runs may be refused too.
- An ID isn't used again, and a restore goes by the order of the IDs, and not by the clock.
  But two cans can share an ID, if one was copied or filled on another machine, or the index was removed.
  A restore by that ID is refused until a path tells them apart.
- `--until` includes the whole day, minute or second that it names. Where the clocks change, a period
  covers both readings of a time.
- A path may be given by its folder's old name or by its new one. The listing shows the old one.
- With `--tree`, a period or a listing, `link/` is the link and also the folder that it leads to. Without
  the slash, it's only the link.
- `--tree` and a listing also take in what was removed from a folder before it was moved into the tree.
- A restore of a tree or a period goes round again for whatever the folders that it brought back have
  made possible. Those lines follow the others. It reports what's still in the trash at the end.
- A parent that's in the trash too is rebuilt by the name, and in the place, that it had when it was
  trashed. One that has left the folder that holds the can counts as gone.
- A search for a parent passes over what the user may not read, and over what can't even be looked up,
  such as a dead network mount. After any other error of the disk, a parent that wasn't found isn't
  rebuilt. The item stays in the trash, and `--as` can still bring it out.
- If a parent is gone or trashed and another folder has its name, the item goes into that one, unless a
  different user owns it. A link with that name isn't followed, and the item stays in the trash.
- If a restore can't bring a folder back, what was removed from that folder stays in the trash too.
- A rebuilt folder has the old one's mode, owner and group, as far as the user may give them, but not
  its times, ACL or attributes. Its owner always has full access. Its group has none if the old group
  can't be kept, if there was an ACL, or if it inherits one from the folder that holds the can.
- Restoring a folder merges it into the one that was rebuilt for it, wherever that is now, and the
  rebuilt one's permissions stay. In any merge, an entry whose name is taken stays in the trash, and
  doesn't hold back the others.
- Once `--merge` has emptied a folder into another, what was removed from the first belongs in the
  second, and follows it if it's renamed. So does the rest of a folder that the first stood in for.
- A folder and its stand-in can both end up outside the trash, by `--as` or inside another folder. From
  then on they're two folders, and each item goes into its own. Once a can is empty, its stand-ins are
  ordinary folders.
- If an item's folder and the one above that were separate deletions, and the restore merged both away,
  the lines for that item and for what was below it are printed last. The moves keep the IDs' order.
- A trashed folder that the user can't enter is taken to hold any path below it. If that's asked for, it's
  reported, and the rest of the request goes on.
- A damaged record or index is reported with exit code 1, and is left alone. Other items can still be
  listed and restored, but nothing is trashed until a damaged index is removed.
