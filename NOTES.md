# Notes

## Open questions
- **Should there be a command that empties the trash?** SPEC.md has none, so there is none, and the
  program has no way to destroy a file. README.md says how to free the space by hand.
- **Where does an item go if its folder was renamed, and a new folder has the old name?** It follows
  the renamed folder, since that's the tree that it was part of.
- **Which deletion wins when a restore covers several of one path?** The newest. The others stay in
  the trash, and the restore says so.

## Rules that must always hold
1. A restore never overwrites something that has the old name now.
2. Trashing a symbolic link leaves its target alone.
3. After a kill, each of my items is in its place, or in the trash with its origin known.
4. Nothing of mine is ever destroyed. It's only moved.
5. An item goes back into the folder that it came from, even if that was renamed. If the folder is
   gone, it's rebuilt first.
6. I can tell every deletion from the others, and a restore brings back only what I asked for.
