#!/bin/sh
# Checks that `try` in the built program, $PROGRAM, is about as quick with a cache that's exactly
# full as with one that's a little larger. It runs in an empty folder.
set -eu

# Tries the caches in $1 with the last at 5M, and then at 4M. Semicolons end the lines of $2.
is_as_quick() {
  echo "$2" | tr ';' '\n' > program.asm
  started=$(date +%s)
  "$PROGRAM" try "$1=5M" program.asm > out
  timeout $((5 + 4 * ($(date +%s) - started))) "$PROGRAM" try "$1=4M" program.asm > out
}

# The loops' calls of g fill its cache. Each hit of f holds a call of g that wouldn't fit.
is_as_quick f,g 'const n = 524288; fn g(a); return a; end; fn f(); g(-1); end
  fn main(); f(); fill:; g(i); i = i + 1; if i < n goto fill
  again:; g(j); f(); j = j + 1; if j < n goto again; end'
cat > expected <<'END'
The run took 6,291,461 steps and 2,097,155 finished calls.
With these caches it would take 9,437,195 steps (150.0%).

Caches
function    lookups     hits    skipped  lookup cost  dropped     peak       worth
f           524,289  524,288  1,572,864    1,048,578        0      4 B   2,621,438
g         1,048,577  524,288    524,288    4,194,308        1  4.0 MiB  -3,670,020
END
diff expected out
