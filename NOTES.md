# Notes

## Rules that must always hold
1. A legal path never trips a check.
2. Every block has a different signature.
3. Each block that writes to a device is checked before it writes, or the build is refused for lack
   of space.
4. Added instructions never disturb the program's registers or flags, so the hardened program does
   what the original did.
5. The checks never cost more than the budget.
6. No wrong jump between blocks that could go unnoticed is missing from the list. That counts one
   that can store before a check in a program with an `onfault`, and one to the start of a branch's
   way to another block.
7. After a handled fault, wherever it struck and whatever the signature held, the hardened program
   does just what the original would do from that handler with the same memory and the same
   fault's number, and trips no check unless another jump goes wrong.
8. A handler that a fault leads to always starts with that fault's number in r0.

They all hold for programs with handlers. A fault that the original would have is a legal route, and
goes to the same handler after hardening.

## Other rules
### Hardening
- The processor in README.md is the real one.
- `harden` refuses an empty image, an image that has a `check` already, a jump or an `onfault` to
  outside the image, and a last instruction that could run off its end.
- Code that's never reached is kept, and is refused, hardened, checked and listed like the rest. So any
  `onfault` makes a handler, keeps the signature out of r0 and makes stores count.
- An `onfault` doesn't end a block, join two routines or close a loop. A fault is one route into a
  handler, however many instructions name it.
- The same image and budget always give the same output.

### The list of wrong jumps
- The "any block" lines come first, in order of their first address. Then come the routines' lines,
  the "wrong time" lines in block order, and the line for zero. A line names its addresses in ascending
  order. The list says `none` only if it has no line of any kind.
- An address is on one "any block" line at most, the first that applies of write, halt, return, loop
  and store.
- Only a "wrong time" line says `via`. The table and the other lines count a detour or an adjustment as
  part of the block that it leaves. A block's jump onto the `jmp` of its own detour is within the block.
- A jump from one `ret` of a routine to another isn't a route, and gets no "wrong time" line. Every
  `ret` is on an "any block" line.
- If a `call` brings zero, its routine's line names all the blocks and places that share zero, whether
  or not there's a line for zero too.
- A wrong start, at reset or at a handler, isn't a wrong jump.

### Files
- An output file can't be the command's input.
- The report goes to standard output after the image is saved. So `-o /dev/stdout` runs the two
  together, and if the report can't be printed, the exit code is 2 but the new image stays.

### The simulator
- Each `read` takes the next `--reading`, whichever device it names. Running out of readings or steps
  ends the run, and isn't a fault.
- A handled fault takes one step, which includes the instruction that faulted, and uses no reading.
- An instruction that faults doesn't set off `--stray`, which waits until it runs without a fault.
- It arms a handler that's outside the image. Going there is a second fault.
