#!/bin/sh
# Tries the built program, $PROGRAM, on a real disk. It runs in an empty folder.
set -eu
mkdir home
cd home
export HOME="$PWD"

mkdir folder
echo kept > folder/file
ln -s folder link
mkfifo pipe
"$PROGRAM" put link/ pipe
test "$(ls)" = folder
test "$(cat folder/file)" = kept
"$PROGRAM" restore link pipe
test -L link && test -p pipe || exit 1

# Trashing the working folder takes the shell into the can, and the old path still works from there.
(cd folder && "$PROGRAM" put ../folder && "$PROGRAM" restore ../folder)
test "$(cat folder/file)" = kept

# A name needn't be UTF-8, and may look like an option.
odd=$(printf -- '-\377\n.')
echo odd > "./$odd"
"$PROGRAM" put -- "$odd"
test "$("$PROGRAM" list | wc -l)" = 2
"$PROGRAM" restore -- "$odd"
test "$(cat "./$odd")" = odd

# The real disk's times of birth tell a renamed folder from a new one that reuses an inode.
mkdir renamed removed
touch renamed/a removed/b
"$PROGRAM" put renamed/a removed/b
rmdir removed
mkdir unrelated
mv renamed folder/moved
"$PROGRAM" restore renamed/a removed/b
test -f removed/b
test "$(stat -c %W .)" = 0 || test -f folder/moved/a
