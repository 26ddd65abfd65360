#!/bin/sh
# Tries the built program, $PROGRAM, on real files. It runs in an empty folder.
set -eu

mkdir issues
for number in 8 9 10; do echo "To be fair, this is number $number." > "issues/$number.md"; done

# A link doesn't count its issue again, and a named pipe isn't waited for.
ln -s 10.md issues/latest.md
mkfifo issues/pipe.md

"$PROGRAM" list issues > out 2> err
diff - out <<'END'
uses  last used in  phrase
   3  10.md         to be fair this is number
END
echo 'pet-phrases: skipped the link latest.md' | diff - err

# A draft that's in the archive isn't a past issue, however the shell hands it over.
echo 'To be fair, this is number 11.' > issues/11.md
echo '[1] to be fair this is number: 3 uses, last in 10.md' > note
"$PROGRAM" mark issues issues/11.md 2> err | tail -n 1 | diff note -
"$PROGRAM" mark issues - < issues/11.md 2> err | tail -n 1 | diff note -

# Nor is an ignore file, which may be given by a link or come through a pipe.
rm issues/11.md
printf 'standing: number\nto be fair this is not\n' > issues/ignore.txt
ln -s issues/ignore.txt link.txt
echo '   3  10.md         to be fair this is' > row
"$PROGRAM" list issues --ignore link.txt 2> err | tail -n +2 | diff row -
rm issues/ignore.txt
echo 'standing: number' | "$PROGRAM" list issues --ignore /dev/stdin 2> err | tail -n +2 | diff row -

# A long issue may have a great many warnings. She gets them all, even if she only reads the list's
# first line, and the run goes on if they can't be written.
mkdir stray
awk 'BEGIN { for (n = 0; n < 100000; n++) print "To be fair " n % 20000 " \"so\n" }' > stray/1.md
"$PROGRAM" list stray 2> err | head -n 1 > out
awk 'BEGIN {
  for (line = 1; line < 200000; line += 2)
    print "pet-phrases: 1.md:" line ": unclosed quotation, so the rest of the paragraph is left out"
}' | cmp - err
"$PROGRAM" list stray > out 2> err
"$PROGRAM" list stray > unwarned 2>&-
cmp out unwarned
