9 blocks, with the signature in r15.
The image grew from 72 to 160 bytes.
Updates take 36, adjustments 44 and checks 8.

block  signature  was at  is at         writes  checks
b0         40503  0       0-2                0       0
b1         15470  1-4     3-7, 34-35         0       0
b2         55973  5       8-10               0       0
b3         30940  6-7     11-15              1       1
b4          5907  8-9     16-18, 36-37       0       0
b5         46410  10-11   19-22              0       0
b6         21377  12      23-24              0       0
b7         61880  13-15   25-28, 38-39       0       0
b8         36847  16-17   29-33              1       1

Wrong jumps between blocks that could go unnoticed:
  any block -> b3 at 13: can write to a device before a check
  any block -> b3 at 14-15: can loop forever before a check
  any block -> b4 at 16-18: can loop forever before a check
  any block -> b5 at 19-22: can loop forever before a check
  any block -> b6 at 23-24: can halt before a check
  any block -> b7 at 25-28, 38-39: can loop forever before a check
  any block -> b8 at 31: can write to a device before a check
  any block -> b8 at 32-33: can return before a check
  b3, b5, b7 -> b3 at 15, b5 at 22, b7 at 25, b7 at 39: the signature fits each way into this routine
  b8 -> b4 at 16, b6 at 23: the signature fits each place that this routine returns to
  b1 -> b2 at 8, b3 via 34: the signature fits this route even at the wrong time
  b4 -> b5 at 19, b1 via 36: the signature fits this route even at the wrong time
  b7 -> b8 at 29: the signature fits this route even at the wrong time
Signatures also miss a jump within a block, even one that skips a write or takes a branch's other way.
