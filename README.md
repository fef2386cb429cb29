# astray

Radiation can flip a bit in a satellite's processor and send it to the wrong instruction. That could
fire a burn wire, or leave a heater on. `astray` hardens a program for one small, invented
[processor](#the-processor), so that such a *wrong jump* is likely to be noticed.

It splits the program into *blocks*, which are straight runs of code, and gives each one a different
number, its *signature*. It adds instructions that keep the running block's signature in a spare
register, and *checks* that stop the program with a *fault* if the register is wrong. Then it lists
the wrong jumps that could still go unnoticed. An assembler and a simulator come with it.

Every build is audited. It's proved that an image which passes the audit does what the original did
and trips no check, so long as no jump goes wrong. That the list of wrong jumps is complete is only
tested. [How sure is it?](#how-sure-is-it) has the details.

**Code memory needs its own protection,** such as error correction. Hardening guards against a jump
that goes wrong once, and a bit that stays flipped in code memory can get past every check.

**An upload must leave nothing of an older image in code memory,** so erase whatever the new one
doesn't cover. A wrong jump into leftover code can pass its checks and fire a burn wire.

## Try it
This program, [examples/fire.s](examples/fire.s), reads a command from the radio, which is device 5.
If the command is 165, it turns a burn wire, device 6, on and off again.

            read r0, 5
            cmpi r0, 165
            jnz done
            set r1, 1
            write r1, 6     ; wire on
            set r1, 0
            write r1, 6     ; wire off
    done:   halt

From the top of this project, build the command, and assemble the program into an *image*, which is
the file that goes into code memory. Then harden the image:

    stet build -o tmp/astray
    tmp/astray assemble examples/fire.s -o tmp/fire.img
    tmp/astray harden tmp/fire.img -o tmp/hard.img

`harden` saves the new image and prints this report:

    3 blocks, with the signature in r15.
    The image grew from 32 to 72 bytes.
    Updates take 12, adjustments 12 and checks 16.

    block  signature  was at  is at       writes  checks
    b0         40503  0-2     0-4, 16-17       0       1
    b1         15470  3-6     5-12             2       2
    b2         55973  7       13-15            0       1

    Wrong jumps between blocks that could go unnoticed:
      any block -> b1 at 8, 11: can write to a device before a check
      any block -> b2 at 15: can halt before a check
      b0 -> b1 at 5, b2 via 16: the signature fits this route even at the wrong time
    Signatures also miss a jump within a block, even one that skips a write or takes a branch's other way.

The table gives each block's addresses before and after hardening, and an address counts instructions.
The next two sections explain the rest of the report.

`run` simulates an image, and each `-r` (or `--reading`) gives it the value for one `read`. With the
right command, the hardened program works the wire as the original does:

    tmp/astray run tmp/hard.img -r 165

    device 6 <- 1
    device 6 <- 0
    halted at address 15

`--stray FROM TO` makes one wrong jump, just after the instruction at FROM has run. Here the command is
0, but the original program jumps from its `read` to `set r1, 1`, and fires the wire:

    tmp/astray run tmp/fire.img -r 0 --stray 0 3

    device 6 <- 1
    device 6 <- 0
    halted at address 7

In the hardened image, those two instructions are at 1 and 6. The same jump is now caught before the
wire is touched:

    tmp/astray run tmp/hard.img -r 0 --stray 1 6

    a check tripped at address 7

The exit code is 1 if a program is refused, 2 for a problem with the command line or a file, and 3 if
a simulated run ends in a fault. A refused build writes nothing. Only `--reading` can be repeated: any
other option that's given twice, even with the same value, is a problem with the command line.

## What hardening adds
A *route* is a way that the program is meant to get from one block to another: by a jump, by either
way of a branch, by a call or a return, or by running on. A reset is a route into the first block. A
fault is a route into a *handler*, which is a block that an `onfault` instruction
[names for it](#handling-a-fault). A *merge* is a block with more than one route into it, such as
`done` in the example.

- **An update** at the top of each block turns the value that arrives into the block's signature.
- **An adjustment** on each route into a merge makes those routes all bring one value, and one before
  each `ret` does the same for a subroutine's returns. A reset or a fault brings zero, so other routes
  into the first block or a handler are adjusted to zero.
- **A detour** is an adjustment and a `jmp` at the end of the image. A branch can't adjust for both of
  its ways at once, so one that names a merge gets there by a detour. The report counts its bytes with
  the adjustments.
- **A check** faults unless the register holds its block's signature.

`tmp/astray list tmp/hard.img` prints the hardened example as assembly. The words after each address
are added here:

    xori r15, 40503   ; 0     b0's update
    read r0, 5        ; 1
    cmpi r0, 165      ; 2
    check r15, 40503  ; 3
    jnz 16            ; 4
    xori r15, 41561   ; 5     b1's update
    set r1, 1         ; 6
    check r15, 15470  ; 7
    write r1, 6       ; 8
    set r1, 0         ; 9
    check r15, 15470  ; 10
    write r1, 6       ; 11
    xori r15, 17586   ; 12    b1's adjustment for the merge
    xori r15, 41593   ; 13    b2's update
    check r15, 55973  ; 14
    halt              ; 15
    xori r15, 59115   ; 16    b0's detour to the merge
    jmp 13            ; 17

Updates and adjustments are `xori`, so a wrong signature stays wrong until it meets a check. The
signature goes in the highest register that the program never names, and a program that uses all
sixteen is refused.

### The budget
`harden --budget BYTES` limits the space for checks, which take 4 bytes each. Updates and adjustments
don't count against it, and only have to fit in code memory. With no budget, you get every check that
fits there. Checks are bought in this order, and then by address:

1. Before the first device write in each block. If these don't fit, the build is refused.
2. Before the other device writes.
3. Before each `halt` and `ret`.
4. Before each backward jump of a loop that can go round with no device write of its own.
5. Before the last instruction of each block that still has none.

[examples/heater.s](examples/heater.s) is a longer program, with loops and a subroutine. With
`--budget 8` it gets just the checks that it must have, and [this report](examples/heater.report).

## Reading the list of wrong jumps
Each line has the blocks that a jump could come from, the places where it could land, and why it could
go unnoticed. The addresses are the hardened image's. The lines below come from several programs.

    any block -> b6 at 23-24: can halt before a check

An address on an "any block" line is a *gap*. A jump to one of these can write, halt, return or loop
forever before it meets a check. A larger budget closes most such gaps, but nothing stops a jump
straight onto a `write` or a `halt`. The list errs on the safe side: a wrong jump that returns may well
be caught in the caller.

    any block -> b1 at 8-10: can store to memory before a check

A jump to one of these meets a check, but a `store` can run first, in that block or a later one. A
handler keeps data memory, so the program can go on to act on the wrong word, and fire a burn wire.
Only a program with an `onfault` gets these lines, and any `store` counts, whether or not its word is
ever loaded. An address that's on another "any block" line isn't named again, though it may be able to
store too.

    b3, b5, b7 -> b3 at 15, b5 at 22, b7 at 25, b7 at 39: the signature fits each way into this routine
    b8 -> b4 at 16, b6 at 23: the signature fits each place that this routine returns to

A *routine* is all the blocks that are joined without a call or a return, such as a subroutine. From
any block on the left, the signature is right at every place on the right. Even the place that a `call`
or `ret` leads to is listed, since a jump that skips one leaves the stack wrong. No budget helps with
these.

    b1 -> b2 at 8: the signature fits this route even at the wrong time

The block on the left leads to each place on the right, and its signature is right there all the
while that it runs. So a jump there can skip the rest of the block, or take the other way of its
branch. If the block has a device write, the line adds "which can skip a device write". No budget
helps with these either. The line leaves out what a routine's line gives for the same block.

    b1 -> b2 at 8, b3 via 34: the signature fits this route even at the wrong time

A block that ends in a branch names each of its ways that leads to another block, even if both lead to
the same one. `via` marks a way that begins with a detour or an adjustment: here 34 is one of b1's own
addresses, but a jump to it starts b3 whatever the flags say.

    b1, b7 -> b0 at 0, b4 at 21, b1 at 30: the signature fits each place that a reset or a fault leads to

Each block on the left adjusts to zero, which is right at every place on the right. No budget helps
with these. The line only appears if some handler isn't the first block.

Apart from those stores, any fault counts as noticing a wrong jump, so what a handler then does is no
gap.

A jump that skips only added instructions or a `jmp`, and goes on just as the proper route would,
changes nothing and isn't a wrong jump. So a block that's a lone `jmp` gets no "wrong time" line, and
nor does one that goes into a merge without a branch, since its route is adjusted last.

Signatures also can't see a jump within a block, even one that skips a write or takes a branch's
other way. Apart from the ways marked `via`, these aren't listed.

The list supposes one wrong jump, which follows an instruction, and no other damage. It also supposes
that the processor faults on a jump to outside the image, as the simulator does.

## Handling a fault
A fault stops the processor, which can leave a heater or a burn wire on for good. `onfault T` arms a
handler to go to instead. In [this program](examples/antenna.s), the handler turns a burn wire off and
starts again:

    tmp/astray assemble examples/antenna.s -o tmp/antenna.img
    tmp/astray harden tmp/antenna.img -o tmp/hard.img
    tmp/astray run tmp/hard.img -r 165 -r 165 -r 1 --stray 9 17

The wrong jump comes just after the wire goes on. It's caught, the wire goes off, and a second command
finishes the job. This is what the run prints:

    device 6 <- 1
    a check tripped at address 18, handled at 22
    device 6 <- 0
    device 6 <- 1
    device 6 <- 0
    halted at address 21

**r0 isn't zero after a fault, so a handler must set r0 before using it to turn a device off.** The
other registers are cleared, but r0 holds [the fault's number](#the-processor). The handler in
[this program](examples/zero.s) begins with `write r0, 6`, and so writes 3 to the burn wire:

    tmp/astray assemble examples/zero.s -o tmp/zero.img
    tmp/astray harden tmp/zero.img -o tmp/hard.img
    tmp/astray run tmp/hard.img -r 2000

    reached outside data memory at address 3, handled at 10
    device 6 <- 3
    halted at address 14

A handler is free to ignore the number, or it can use it to say what happened. In
[this program](examples/beacon.s) the handler is the first block, and sends the number over the radio:

    start:  write r0, 3     ; 0 after a reset, or else the fault's number
            onfault start

Here it starts from a reset, then stores to a bad address, and then takes a wrong jump:

    tmp/astray assemble examples/beacon.s -o tmp/beacon.img
    tmp/astray harden tmp/beacon.img -o tmp/hard.img
    tmp/astray run tmp/hard.img -r 2000 -r 7 -r 10 -r 7 --stray 9 1

    device 3 <- 0
    reached outside data memory at address 8, handled at 0
    device 3 <- 3
    a check tripped at address 1, handled at 0
    device 3 <- 1
    ran out of readings at address 6

Only a fault gives a number. A jump, a call or any other route into a handler leaves r0 as it was. The
number says how a fault was noticed, so a wrong jump can lead to any of the five.

A program can have several handlers, and the report's fourth line names them. Each is hardened like
any other block, from the same budget, and ordinary routes may lead to it too.

**Each handler should be safe to run at any time.** A wrong jump can skip an `onfault`, or land on one
before it's caught, so the handler that runs may not be the one that you meant, or none may be armed.

Since a fault overwrites r0, the signature can't go there in a program with an `onfault`. Such a
program is refused unless it leaves one of r1 to r15 free.

An image that was hardened before faults had numbers is unsafe if it has an `onfault` and its report
says "the signature in r0", since its handler's first check now trips. Free a register, and harden the
program again.

## What hardening can't guard against
**A bit that stays flipped in code memory.** In the hardened antenna example above, one flip turns
`jmp 11` at address 31 into `jmp 15`. With `-r 165 -r 0 -r 1`, the burn wire then stays on for good,
with no fault.

**What's left of an older image.** Every build uses the same signatures, so a wrong jump into the end
of an older, longer image can pass that image's checks. The list of wrong jumps can't show this.

## The processor
It has sixteen 16-bit registers `r0` to `r15`, a zero and a carry flag, 1,024 words of data memory,
and a separate stack for 64 return addresses. A reset clears them all and starts at address 0. Code
memory holds 65,536 instructions of 4 bytes, and src/isa.stet has their encoding. There are no
interrupts or computed jumps, and a program can't read its own code.

There are five faults. If a handler is armed when one happens, the processor disarms it, clears the
registers, flags and stack, keeps data memory, puts the fault's number in r0, and goes on at the
handler. Otherwise it stops. Nothing is armed at reset, and a second fault stops it unless `onfault`
has run again.

| r0 | Fault |
|-|-|
| 1 | a check tripped |
| 2 | left the image |
| 3 | reached outside data memory |
| 4 | called too deep |
| 5 | returned with no caller |

| Instruction | What it does | Sets the flags |
|-|-|-|
| `set a, N`, `mov a, b` | a = N or b | no |
| `xori a, N` | a = a xor N | no |
| `load a, b`, `store a, b` | reads a from, or writes it to, the memory word at address b | no |
| `read a, N`, `write a, N` | reads a from, or writes it to, device N | no |
| `check a, N` | faults unless a = N | no |
| `add a, b`, `addi a, N`, `sub a, b` | arithmetic that wraps, with the carry or borrow in carry | yes |
| `cmp a, b`, `cmpi a, N` | subtracts, and keeps only the flags | yes |
| `andr a, b`, `orr a, b` | bitwise and and or, which clear carry | yes |
| `shr a` | shifts right by one bit, into carry | yes |
| `jmp T`, `jz T`, `jnz T`, `jc T`, `jnc T` | jumps always, or if zero or carry is set or clear | no |
| `call T`, `ret`, `halt` | calls, returns or stops | no |
| `onfault T` | arms T as the handler, in place of any earlier one | no |

In assembly, N is decimal or `0x` hexadecimal, and T is a label or a number. `name:` defines a label,
and `;` starts a comment. A line ends with LF, CR LF or CR.

## How sure is it?
A *legal run* starts at a reset and has no wrong jump. It can have any readings, any length and any
faults that the original would have.

**Checked on every build.** An audit (src/audit.stet and src/block_audit.stet) compares the hardened
code with the original, and the command panics rather than write code that fails it. It finds the
original's blocks for itself, and checks that:
- Every block has an update and a different signature.
- No legal route reaches a device write without a check of that block.
- The checks cost no more than the budget, and the image fits in code memory.
- Each `onfault` names its handler's update.
- Each instruction keeps the signature right and the program unchanged.

**Proved** of every image that passes that audit, on the processor as src/machine.stet simulates it.
In a legal run (src/guarantee.stet and src/block_guarantee.stet):
- No check trips.
- Added instructions never disturb the program's registers, flags or memory, and at most five of them
  run in a row.
- The program writes, computes, stops and goes to its handlers just as the original does.
- Each block runs with its own signature in the register, except that an adjustment can come just
  before its `jmp`, `call` or `ret`.
- Each device write follows a check for its own block's signature, made since the program last entered
  that block.

After a wrong jump (src/gap_guarantee.stet and src/fault_guarantee.stet):
- The jump is caught if the signature is wrong where it lands, and `harden` found no "any block" gap
  there, or only a store. That is, the program faults before it can write to a device, halt or return,
  and can't loop forever. The simulator may run out of readings first.
- If it found no gap there at all, and the image has an `onfault`, data memory doesn't change between
  such a jump and its fault.
- A fault is handled if an `onfault` has run since the reset or the last fault, however many jumps
  have gone wrong. The program then does just what the original would do from that handler, with the
  same memory and the fault's number in r0. It trips no check unless another jump goes wrong.

Catching a wrong jump doesn't undo it. Before the fault it can read a device or arm another handler,
and the list warns of neither. From a listed address it may also store, and the handler gets that
memory as it was left.

**Also proved:**
- In any program, and whatever the machine held, each handled fault leaves the number that the table
  of faults gives it in r0. Otherwise only an instruction that names r0 can change it
  (src/machine.stet).
- The bytes that `harden` saves decode to exactly the audited code, which was made from the bytes that
  it read. The report that it prints is on that same code (src/main.stet and src/isa.stet).
- Given how many checks are required and how much else is in the image, space is refused exactly
  when they exceed the budget or code memory. Working out those two numbers is only tested.

**Only tested:**
- That the pass's code passes the audit, on generated programs and on all small ones (up to four
  instructions, with one operation of each kind). If it ever didn't, nothing would be written.
- That a program isn't refused without a reason. The proofs of a run only cover builds that succeed.
- That the printed list is complete: that it shows each "any block" gap that was found, and each wrong
  jump between blocks that leaves the signature right. On the generated and the small programs,
  src/report.tests tries a jump from each instruction to every address. Each has to be caught, be in
  the report's text, stay within its block or change nothing. One that lands on the `jmp` of its own
  block's detour counts as listed if the place that the `jmp` leads to is (src/excuses.tests). The
  "any block" lines, the "wrong time" lines with each way of a branch, and the line for zero have to
  be exact.
- That the simulator does what the table of instructions says, and that a save is all or nothing.
- The order in which checks are bought, the assembler, the options, what `run` prints, and the rest of
  the report.
