#!/bin/sh
# Runs the built program, $PROGRAM, at the machine's limits. It runs in an empty folder.
set -eu

# Each call reads all 64 MiB. Only the very last byte sets the third apart.
cat > wide.asm <<'END'
var all[67108864]
fn main()
  sum()
  sum()
  byte[67108863] = 1
  sum()
end
fn sum()
next:
  value = word[all + at]
  total = total + value
  at = at + 4
  if at < 67108864 goto next
  return total
end
END
"$PROGRAM" report wide.asm --memory 512 > out
grep -q 'would skip 67,108,865 steps' out
grep -q 'all+67108860: 0 -> 16777216' out
"$PROGRAM" try sum=1024M wide.asm > out
grep -Eq '^sum +3 +1 +67,108,865 .* 128.0 MiB' out

# Each call adds 1 to every word of all 64 MiB, which is two variables.
cat > counters.asm <<'END'
var low[33554432]
var high[33554432]
fn main()
  count()
  count()
end
fn count()
next:
  value = word[at]
  value = value + 1
  word[at] = value
  at = at + 4
  if at < 67108864 goto next
end
END
timeout 60 "$PROGRAM" report counters.asm --memory 1024 --overlook low,high > out
grep -q 'would make that 83,886,081 steps' out

# Calls nest as deep as they can, twice.
cat > deep.asm <<'END'
fn main()
  down(9998)
  down(9998)
end
fn down(n)
  if n == 0 goto done
  less = n - 1
  down(less)
done:
end
END
"$PROGRAM" report deep.asm > out
grep -q 'would skip 39,994 steps' out
"$PROGRAM" try down=8,main deep.asm > out
grep -Eq '^down +10,000 +1 +39,994 ' out

# Then each of them is a near miss, inside all the others.
cat > spoiled.asm <<'END'
var heat = 0
fn main()
  down(9998)
  word[heat] = 1
  down(9998)
end
fn down(n)
  x = word[heat]
  if n == 0 goto done
  less = n - 1
  down(less)
done:
end
END
"$PROGRAM" report spoiled.asm --overlook heat > out
grep -q 'would make that 49,993 steps (50.0%)' out

# The calls of as many functions as can be named nest that deep, three times, and then they're hit.
awk 'BEGIN {
  for (i = 0; i < 16; i++) {
    print "fn f" i "(n, round)\nif n == 0 goto done\nless = n - 1"
    print "f" (i + 1) % 16 "(less, round)\ndone:\nreturn round\nend"
  }
  print "fn main()\nf0(9998, 1)\nf0(9998, 2)\nf0(9998, 3)\nf0(9998, 1)\nend"
}' > ring.asm
timeout 20 "$PROGRAM" try "$(seq -s , -f f%g=1024M 0 15)" ring.asm > out
grep -Eq '^f0 +1,876 +1 +39,994 ' out

# A source of 20,000 functions, which are each called twice.
awk 'BEGIN {
  for (i = 0; i < 20000; i++) print "var v" i " = 1\nfn f" i "()\nx = word[v" i "]\nend"
  print "fn main()"
  for (i = 0; i < 40000; i++) print "f" i % 20000 "()"
  print "end"
}' > many.asm
"$PROGRAM" report many.asm > out
grep -q 'would skip 40,000 steps' out

# With too little memory for them, the warning names only a few.
"$PROGRAM" report many.asm --memory 1 --top 2 > out
grep -Eq 'earlier calls of f[0-9]+, f[0-9]+ and [0-9,]+ others were forgotten' out

# A full budget doesn't slow each call down. This takes under a second.
awk 'BEGIN {
  for (i = 0; i < 50000; i++) print "fn f" i "(a)\nreturn a\nend"
  print "fn main()\nnext:"
  for (i = 0; i < 50000; i++) print "f" i "(round)"
  print "round = round + 1\nif round < 20 goto next\nend"
}' > crowded.asm
timeout 20 "$PROGRAM" report crowded.asm --memory 4 > out
grep -q '1,000,001 finished calls' out
