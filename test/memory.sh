#!/bin/sh
# Checks the peak memory of the built program, $PROGRAM, as the operating system measures it. It
# runs in an empty folder.
set -eu

if ! /usr/bin/time -f %M -o peak true; then
  echo "measuring memory needs GNU time" > "$SKIP_FILE"
  exit 0
fi

# Writes a program that repeats $1 forever, after the declarations in $2. Semicolons end its lines.
endless() {
  echo "$2; fn main(); next:; $1; i = i + 1; goto next; end" | tr ';' '\n' > program.asm
}

peak_kib() {
  /usr/bin/time -f %M -o peak "$PROGRAM" "$@" program.asm > /dev/null && cat peak
}

# Checks that a run which is ten times as long takes at most 2 MiB more, and stays under a limit.
stays_level() {
  name=$1 most_mib=$2 steps=$3
  shift 3
  short=$(peak_kib "$@" --max-steps "$steps")
  long=$(peak_kib "$@" --max-steps $((10 * steps)))
  echo "$name: $short KiB, and then $long KiB"
  test "$long" -le $((short + 2048))
  test "$long" -le $((most_mib * 1024))
}

# The peak settles once the budget has filled twice, so the shorter run has to get that far.
endless 'f(i)' 'fn f(n); return n; end'
stays_level "new calls" 12 2000000 report --memory 1
stays_level "a larger budget" 40 8000000 report --memory 16

endless 'f()' 'var v[4]; fn f(); scratch s[4]; g(s); g(v); end; fn g(p); word[p] = 1; end'
stays_level "repeats" 12 4000000 report
stays_level "printed summaries" 12 500000 calls g

endless 'f(1)' 'var n[4]; fn f(a); x = word[n]; x = x + a; word[n] = x; end'
stays_level "near misses" 12 2000000 report --memory 1
stays_level "overlooked calls" 12 2000000 report --memory 1 --overlook n

endless 'word[n] = i; a = i >> 1; f(a)' 'var n[4]; var t[2]
  fn f(a); x = word[n]; x = x & 1; x = byte[t + x]; return a; end'
stays_level "a changing index" 12 2000000 report --memory 1

endless 'f(); g()' 'fn f(); scratch s[4]; return s; end; fn g(); scratch s[4]; f(); end'
stays_level "leaking calls" 12 2000000 report --memory 1

# Each function fills the budget in its turn, and has to give that memory back.
turns='i = 0' functions=''
for n in $(seq 50); do
  turns="$turns; at$n:; f$n(i); i = i + 1; x = i % 30000; if x != 0 goto at$n"
  functions="$functions; fn f$n(n); return n; end"
done
endless "$turns" "$functions"
stays_level "functions in turn" 12 1000000 report --memory 1

# Each round spoils every function's calls with one more variable.
round='at = 4 * i' declarations=''
for n in $(seq 600); do
  round="$round; word[at] = 0; f$n(at); word[at] = 1; f$n(at)"
  declarations="$declarations; var v$n[4]; fn f$n(p); x = word[p]; end"
done
endless "$round" "$declarations"
stays_level "many spoiling inputs" 12 250000 report --memory 1
"$PROGRAM" report program.asm --max-steps 250000 --memory 1 > out
grep -q '^More inputs spoil near misses than could be counted' out

# The caches are always full, and main never returns.
endless 'g(i); g(0)' 'fn f(n); return n; end; fn g(n); f(n); end'
stays_level "small caches" 12 1000000 try main,f=1K,g=1K
stays_level "a larger cache" 12 2000000 try f=128K

# A full 1M cache takes 44 to 51 MiB from one run to the next, so this only checks the limit.
test "$(peak_kib try f --max-steps 20000000)" -le $((56 * 1024))

# Each call of `long` is twice as long as the last, and is made again as a hit.
endless 'n = 1 << i; long(n); long(n)' 'fn f(n); return n; end
  fn long(n); more:; f(i); i = i + 1; if i < n goto more; end'
stays_level "long hits" 12 1000000 try long,f=1K

# Each of 9,000 levels replaces all that f's cache holds. Keeping that for each would take 200 MiB.
endless 'down(0)' 'fn f(n); return n; end
  fn down(n); more:; m = n + i; f(m); i = i + 1; if i < 200 goto more; down(m); end'
test "$(peak_kib try down,f=1K --max-steps 9000000)" -le $((12 * 1024))

head -c 67108864 /dev/zero > long.in
endless 'f()' 'fn f(); c = input; output c; end'
stays_level "input and output" 12 5000000 report -i long.in
cat long.in | stays_level "an unwatched run on a pipe" 12 5000000 run -i -

# The innermost of 100 calls reads 256 KiB. Then they all return at once, with 1 MiB each to print.
endless 'down(100)' 'var v[262144]; fn down(n); if n == 0 goto sum; m = n - 1; down(m); return
  sum:; x = word[at]; at = at + 4; if at < 262144 goto sum; end'
unwinding=$(peak_kib calls down --max-steps 200000)
echo "unwinding: $unwinding KiB"
test "$unwinding" -le $((24 * 1024))

# Each level of this recursion reads 64 KiB, so following it to its full depth would take 2.5 GiB.
endless 'at = i * 4; x = word[at]; if i < 16383 goto more; main(); more:' 'var v[65536]'

is_stopped_at() {
  limit=$1 most_mib=$2 code=0
  shift 2
  peak_kib "$@" 2> err || code=$?
  test "$code" = 1
  test "$(cat err)" = "spotter: program.asm:7: the calls under way take more than $limit MiB"
  test "$(tail -1 peak)" -le $((most_mib * 1024))
}

is_stopped_at 1,024 1100 report
is_stopped_at 1,024 1100 calls main
is_stopped_at 1,200 1280 report --memory 1200

# Each level of this one replaces all that its own cache held, and may yet be compared with that.
endless 'down(0)' 'var v[4096]; fn down(n); if n < 0 goto sum; more:; m = n + i; k = -1 - m; down(k)
  i = i + 1; if i < 100 goto more; down(m); return
  sum:; x = word[at]; word[at] = x; at = at + 4; if at < 4096 goto sum; end'
is_stopped_at 1,024 2200 try down
