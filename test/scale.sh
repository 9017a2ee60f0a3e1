#!/bin/sh
# Checks that the built program, $PROGRAM, spends no time on a call for the parts of a source that
# the call doesn't use. Each run takes about a second, and would take minutes if it did.
set -eu

# Writes 100,000 copies of the declarations in $1, and a main that loops over as many of the
# statements in $2. Each @ is the copy's number, and semicolons end the lines.
wide() {
  awk -v declarations="$1" -v statements="$2" '
    function copies(text,  pieces, count, line, i, at) {
      count = split(text, pieces, "@")
      for (i = 0; i < 100000; i++) {
        line = pieces[1]
        for (at = 2; at <= count; at++) line = line i pieces[at]
        print line
      }
    }
    BEGIN {
      copies(declarations)
      print "fn main(); next:"
      copies(statements)
      print "round = round + 1; goto next; end"
    }' | tr ';' '\n' > program.asm
}

is_quick() {
  wide "$2" "$3"
  for command in run 'calls f0' report 'report --memory 1' 'try f0,f1=8,main'; do
    echo "$1: $command"
    timeout 20 "$PROGRAM" $command program.asm --max-steps 3000000 > /dev/null
  done
}

is_quick "repeats" 'fn f@(); end' 'f@()'
is_quick "new calls" 'fn f@(a); return a; end' 'f@(round)'
is_quick "near misses" 'var v@[4]; fn f@(); x = word[v@]; end' 'word[v@] = round; f@()'
is_quick "registers and labels" 'fn f@(); end' 'at@:; x@ = f0()'

# This list is about as long as one argument can be.
wide 'var v@[4]; fn f@(); x = word[v@]; end' 'word[v@] = round; f@()'
timeout 20 "$PROGRAM" report program.asm --max-steps 2800014 \
  --overlook "$(seq -s , -f v%g 82000 99999)" > out
grep -q ', v99999 would make that 216,000 steps' out
