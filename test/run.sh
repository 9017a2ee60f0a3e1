#!/bin/sh
# Tries the built program, $PROGRAM, on small inputs. It runs in an empty folder.
set -eu

printf 'fn main()\n  c = input\n  output c\nend\n' > first.asm
test "$(echo hello | "$PROGRAM" run first.asm --input -)" = h

code=0
"$PROGRAM" run missing.asm 2> err || code=$?
test "$code" = 2
grep -q 'no such file or folder' err
