# Notes

## Rules that must always hold
1. A legal path never trips a check.
2. Every block has a different signature.
3. Each block that writes to a device is checked before it writes, or the build is refused for lack
   of space.
4. Added instructions never disturb the program's registers or flags, so the hardened program does
   what the original did.
5. The checks never cost more than the budget.
6. No wrong jump between blocks that could go unnoticed is missing from the list. That counts one
   that can store before a check in a program with an `onfault`, and one to the start of a branch's
   way to another block.
7. After a handled fault, wherever it struck and whatever the signature held, the hardened program
   does just what the original would do from that handler with the same memory and the same
   fault's number, and trips no check unless another jump goes wrong.
8. A handler that a fault leads to always starts with that fault's number in r0.

They all hold for programs with handlers. A fault that the original would have is a legal route, and
goes to the same handler after hardening.

## Other rules
- The processor in README.md is the real one.
- The budget covers the checks alone. Updates and adjustments only have to fit in code memory.
- A wrong jump is unnoticed if the program can write to a device, halt, return or loop forever before
  a fault. Any fault counts as noticing it, so what a handler then does is no gap.
- In a program with an `onfault`, reachable or not, it's also unnoticed if any `store` can run before a
  check, whether or not anything loads that word.
- An address is on one "any block" line at most, the first that applies of write, halt, return, loop
  and store. These lines go in order of their first address.
- A wrong start, at reset or at a handler, isn't a wrong jump.
- A block's "wrong time" line names its addresses in ascending order. These lines come after the
  routines' lines, in block order. The list says `none` only if it has no line of any kind.
- Only a "wrong time" line says `via`. The table and the other lines count a detour or an adjustment as
  part of the block that it leaves. A block's jump onto the `jmp` of its own detour is within the block.
- A jump from one `ret` of a routine to another isn't a route, and gets no such line. Every `ret` is
  on an "any block" line.
- The line for zero comes after all the others. If a `call` brings zero, its routine's line stays, and
  names the same blocks and places, since all of them share that value.
- `harden` refuses an empty image, a jump or an `onfault` to outside the image, and a last instruction
  that could run off its end, even in code that's never reached.
- It refuses an image that has a `check` already, and a program that uses all sixteen registers. An
  `onfault` counts as using r0, even if it's never reached or its handler ignores the number.
- Without `--budget`, it adds every check that fits in code memory.
- A routine is all the blocks that are joined without a call or a return, so subroutines that jump
  into each other count as one. An `onfault` doesn't end a block, join two routines or close a loop.
- A fault is one route into a handler's block, however many instructions name it, reachable or not.
- Unreachable blocks are kept, and are hardened, checked and listed like the rest.
- The same image and budget always give the same output.
- An output file can't be the command's input.
- The report goes to standard output after the image is saved. So `-o /dev/stdout` runs the two
  together, and if the report can't be printed, the exit code is 2 but the new image stays.
- In the simulator, each `read` takes the next `--reading`, whichever device it names. Running out of
  readings or steps ends the run, and isn't a fault.
- A handled fault takes one step, which includes the instruction that faulted, and uses no reading.
  The exit code goes by how the run ends.
- An instruction that faults doesn't set off `--stray`, which waits until it runs without a fault.
- The simulator arms a handler that's outside the image. Going there is a second fault.
