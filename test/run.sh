#!/bin/sh
# Runs the largest programs through the built command, $PROGRAM, in an empty folder.
set -eu

# Hardens a program, and checks that it still writes the same values and halts.
harden_and_compare() {
  "$PROGRAM" assemble "$1.s" -o "$1.img"
  "$PROGRAM" harden "$1.img" -o "$1.hard" > "$1.report"
  "$PROGRAM" run "$1.img" | sed 's/ at address .*//' > before
  "$PROGRAM" run "$1.hard" | sed 's/ at address .*//' > after
  cmp before after
  test "$(tail -n 1 after)" = halted
}

# The most blocks that can fit: each takes an update and one instruction of its own.
awk 'BEGIN { for (i = 1; i < 32768; i++) print "jmp " i; print "halt" }' > blocks.s
harden_and_compare blocks
grep -q '^32,768 blocks' blocks.report
test "$(wc -c < blocks.hard)" -eq 262144
test "$(awk '/^b[0-9]/ { print $2 }' blocks.report | sort -u | wc -l)" -eq 32768

# Thousands of callers of one routine, and of branches to one merge. The report names the lookalikes
# as groups, so it mustn't grow with the number of pairs.
awk 'BEGIN {
  for (i = 0; i < 6000; i++) print "addi r0, 1\ncall send\nwrite r0, 2\njz end"
  print "end: halt\nsend: write r0, 1\nret"
}' > callers.s
harden_and_compare callers
test "$(wc -l < after)" -eq 12001
test "$(wc -c < callers.hard)" -eq 262144
test "$(grep -v 'wrong time' callers.report | wc -c)" -lt 2000000

# Each branch gets a line for its two ways. One leads to the merge, and so does the last one's other.
test "$(grep -c 'wrong time' callers.report)" -eq 6000
to_merge='b12000 via [0-9]*'
test "$(grep -c "^  b[0-9]* -> b[0-9]* at [0-9]*, $to_merge: .*can skip a device write$" callers.report)" -eq 5999
grep -q "^  b11999 -> $to_merge, $to_merge: .*can skip a device write$" callers.report

"$PROGRAM" list callers.hard > listed.s
"$PROGRAM" assemble listed.s -o listed.img
cmp callers.hard listed.img

# Thousands of handlers, each of which arms the next and then faults. A branch leads to each too, so
# zero fits each handler, each detour and the first block.
awk 'BEGIN {
  for (i = 0; i < 7000; i++) print "h" i ": onfault h" i + 1 "\njz h" i + 1 "\nret"
  print "h7000: write r0, 3\nhalt"
}' > handlers.s
"$PROGRAM" assemble handlers.s -o handlers.img
"$PROGRAM" harden handlers.img -o handlers.hard > handlers.report
test "$(wc -c < handlers.hard)" -eq 262144
test "$(sed -n 4p handlers.report | grep -o ' at ' | wc -l)" -eq 7000
test "$(grep 'a reset or a fault' handlers.report | grep -o ' at ' | wc -l)" -eq 14001
"$PROGRAM" run handlers.hard > after
test "$(grep -c '^returned with no caller at .*, handled at ' after)" -eq 7000
grep -qx 'device 3 <- 5' after
tail -n 1 after | grep -q '^halted'

# A program that fills code memory leaves no room to harden it.
awk 'BEGIN { for (i = 0; i < 65536; i++) print "halt" }' > full.s
"$PROGRAM" assemble full.s -o full.img
code=0
"$PROGRAM" harden full.img -o full.hard 2> error || code=$?
test "$code" -eq 1
grep -q 'not enough space' error
test ! -e full.hard
