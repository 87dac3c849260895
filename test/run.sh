#!/bin/sh
# Tries the built program, $PROGRAM, on a real disk. It runs in an empty folder.
set -eu
mkdir home
cd home
export HOME="$PWD"

mkdir folder
echo kept > folder/file
ln -s folder link
mkfifo pipe
"$PROGRAM" put link/ pipe
test "$(ls)" = folder
test "$(cat folder/file)" = kept
