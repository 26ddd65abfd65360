#!/bin/sh
# Tries --output with the built program, $PROGRAM, on real files. It runs in an empty folder.
set -eu

mkdir issues
for number in 8 9 10; do echo "To be fair, this is number $number." > "issues/$number.md"; done
echo 'To be fair, this is number 11.' > draft.md
"$PROGRAM" mark issues draft.md > marked

# The message has the name as it was given, and no file is changed or made.
refused() {
  name=$1 reason=$2
  shift 2
  before=$(ls -AR && cat draft.md issues/*)
  if message=$("$PROGRAM" "$@" -o "$name" 2>&1); then exit 1; else test $? = 1; fi
  test "$(printf '%s\n' "$message" | tail -n 1)" = "pet-phrases: $name: $reason"
  test "$(ls -AR && cat draft.md issues/*)" = "$before"
}

refused 'no "such\ folder/result.md' 'no such file or folder' list issues
refused draft.md/ 'the path or the operation is invalid' mark issues draft.md

# Her own files aren't replaced, however they're named or handed over.
is_read="can't replace a file that the run reads"
ln -s draft.md soft.md
ln draft.md hard.md
ln -s 10.md issues/latest.md
refused soft.md "$is_read" mark issues draft.md
refused hard.md "$is_read" mark issues draft.md
refused "$PWD/draft.md" "$is_read" mark issues soft.md
refused draft.md "$is_read" mark issues - < draft.md
refused issues/latest.md "$is_read" list issues
rm issues/latest.md

# A link stays a link, and its file keeps its permissions.
echo 'Old' > result.md
chmod 640 result.md
ln -s result.md link.md
"$PROGRAM" mark issues draft.md -o link.md
cmp marked result.md
test -L link.md
ls -l result.md | grep -q '^-rw-r-----'

# A pipe or a device is written to, even one that's also read.
"$PROGRAM" mark issues draft.md -o /dev/stdout | cmp marked -
"$PROGRAM" list issues --ignore /dev/null -o /dev/null
mkfifo pipe
"$PROGRAM" mark issues draft.md -o pipe &
cmp marked pipe
wait $!
