#!/bin/sh
# Checks that `try` in the built program, $PROGRAM, is about as quick with a cache that's exactly
# full as with one that's a little larger. It runs in an empty folder.
set -eu

# Tries the caches in $1 with the last at 5M, and then at 4M. Semicolons end the lines of $2.
is_as_quick() {
  echo "$2" | tr ';' '\n' > program.asm
  started=$(date +%s)
  "$PROGRAM" try "$1=5M" program.asm > out
  timeout $((5 + 4 * ($(date +%s) - started))) "$PROGRAM" try "$1=4M" program.asm > out
}

# The loops' calls of g fill its cache. Each hit of f holds a call of g that wouldn't fit.
is_as_quick f,g 'const n = 524288; fn g(a); return a; end; fn f(); g(-1); end
  fn main(); f(); fill:; g(i); i = i + 1; if i < n goto fill
  again:; g(j); f(); j = j + 1; if j < n goto again; end'
cat > expected <<'END'
The run took 6,291,461 steps and 2,097,155 finished calls.
With these caches it would take 9,437,195 steps (150.0%).

Caches
function    lookups     hits    skipped  lookup cost  dropped     peak       worth
f           524,289  524,288  1,572,864    1,048,578        0      4 B   2,621,438
g         1,048,577  524,288    524,288    4,194,308        1  4.0 MiB  -3,670,020
END
diff expected out

# Other runs of that kind, in which the $cold oldest entries are never hit. Each hit of f, or of g
# itself, holds many small calls of g or one large one, which would drop those and more.
for cold in 0 3; do
  for inside in many large; do
    for hit in 'f()' 'g(-9)'; do
      echo "$cold cold entries, and $inside inside $hit"
      case "$inside $hit" in  # g(-9) takes some of the room itself.
        'many g(-9)') entries=524287 ;;
        'large g(-9)') entries=$((524286 - cold)) ;;
        *) entries=524288 ;;
      esac
      is_as_quick f,g "const n = $entries; const cold = $cold; var v[64]
        fn g(a); if a == -9 goto wrap; if a != -8 goto done
          more:; at = 8 * i; x = word[at]; x = word[at + 4]; i = i + 1; if i <= cold goto more
          return a; wrap:; $inside(); done:; return a; end
        fn many(); more:; i = i + 1; a = -9 - i; g(a); if i <= cold goto more; end
        fn large(); g(-8); end
        fn f(); $inside(); end
        fn main(); $hit; fill:; g(i); i = i + 1; if i < n goto fill
          j = cold; again:; g(j); $hit; j = j + 1; if j < n goto again; end"
    done
  done
done
