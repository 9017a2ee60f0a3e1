#!/bin/sh
# Tries the built program, $PROGRAM, on small inputs. It runs in an empty folder.
set -eu

printf 'fn main()\n  c = input\n  output c\nend\n' > first.asm
test "$(echo hello | "$PROGRAM" run first.asm --input -)" = h
echo file > job
test "$("$PROGRAM" run first.asm < job)" = f

# A program that asks for no input leaves standard input unread, and doesn't mind if it's closed.
printf 'fn main()\nend\n' > deaf.asm
test "$( ("$PROGRAM" run deaf.asm; cat) < job)" = file
test "$(echo pipe | ("$PROGRAM" run deaf.asm; cat))" = pipe
"$PROGRAM" report deaf.asm <&- > out

code=0
"$PROGRAM" run missing.asm 2> err || code=$?
test "$code" = 2
grep -q 'no such file or folder' err

# No call here is like another, so their summaries soon fill the budget.
printf 'fn main()\nnext:\n  f(i)\n  i = i + 1\n  goto next\nend\nfn f(n)\n  return n\nend\n' > endless.asm
"$PROGRAM" report endless.asm --max-steps 40000000 --memory 1 > out
grep -q 'stopped early, after 40,000,000 steps and 10,000,000 finished calls' out
grep -q 'earlier calls of f were forgotten' out

# Every step reads a byte, for longer than a slice of steps, and none finds the input ended.
awk 'BEGIN { print "fn main()"; for (i = 0; i < 140000; i++) print "c = input"; print "output c\nend" }' > greedy.asm
test "$( (head -c 139999 /dev/zero; echo xy) | "$PROGRAM" run greedy.asm -i -)" = x
