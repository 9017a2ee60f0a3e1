#!/bin/sh
# Tries the built program, $PROGRAM, on small inputs. It runs in an empty folder.
set -eu

printf 'fn main()\n  c = input\n  output c\nend\n' > first.asm
test "$(echo hello | "$PROGRAM" run first.asm --input -)" = h

code=0
"$PROGRAM" run missing.asm 2> err || code=$?
test "$code" = 2
grep -q 'no such file or folder' err

# No call here is like another, so their summaries soon fill the budget.
printf 'fn main()\nnext:\n  f(i)\n  i = i + 1\n  goto next\nend\nfn f(n)\n  return n\nend\n' > endless.asm
"$PROGRAM" report endless.asm --max-steps 40000000 --memory 1 > out
grep -q 'stopped early, after 40,000,000 steps and 10,000,000 finished calls' out
grep -q 'earlier calls of f were forgotten' out
