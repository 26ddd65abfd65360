#!/bin/sh
# Tries the built program, $PROGRAM, on real files. It runs in an empty folder.
set -eu

mkdir issues
for number in 8 9 10; do echo "To be fair, this is number $number." > "issues/$number.md"; done

# A link doesn't count its issue again, and a named pipe isn't waited for.
ln -s 10.md issues/latest.md
mkfifo issues/pipe.md

"$PROGRAM" list issues > out 2> err
diff - out <<'END'
uses  last used in  phrase
   3  10.md         to be fair this is number
END
echo 'pet-phrases: skipped the link latest.md' | diff - err
