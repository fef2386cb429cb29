# Reviews

## 2027-01-08, of c86c529
No bug was found.

### What was tried
- 20,000 random programs of 2 to 45 instructions, at tight and ample budgets, against a separate model
  of README.md's rules. It agreed on the assembled bytes, each refusal, the blocks, the order of the
  checks, and the runs with and without `--stray`.
- In the 18,135 that were hardened, a jump from each instruction to every address, 65 million in all.
  Each was caught, was listed, stayed within its block or changed nothing.
- Images that fill code memory, or overflow it by one instruction, made of blocks, writes, calls,
  loops or handlers. Each took 0.1 s or less.
- Odd assembly: a byte-order mark, mixed line ends, Unicode spaces, other encodings, huge numbers, and
  labels that look like registers or operations.
- Images cut short or replaced while in use, an output that's linked to the input, two builds to one
  file, a full standard output, and each command piped into the next.
- README.md's runs, and the owner's cases as the last ticket left them.

### For the owner to decide
These aren't bugs by today's rules, but each could hurt a user. Each program is hardened without
`--budget`, `/` stands for a line end, and device 6 is a burn wire.

1. **A wrong jump that's caught can still fire the wire, through data memory.**

       start: onfault start / load r1, r2 / write r1, 6 / read r3, 5 / cmpi r3, 165 / jnz start
       set r1, 1 / store r1, r2 / jmp start

   With `-r 0 -r 0` it only writes 0. Add `--stray 6 9`, and the `store` runs before the check trips.
   Memory is kept, so it prints `device 6 <- 1` on every round from then on. Address 9 isn't listed,
   since any fault counts as noticing. Should a `store` before a check be listed, in a program that
   has a handler?

2. **A jump "within a block" can start another block, by way of a detour.**

       read r1, 5 / cmpi r1, 165 / jz fire / cmpi r1, 166 / jz fire / halt
       fire: set r0, 1 / write r0, 6 / halt

   With `-r 0 --stray 4 18` it fires the wire with no command, and halts as usual. No line names 18,
   which is b0's detour, or the top of `fire`. Only the report's last line warns of it. With just one
   `jz fire`, the same mishap gets a "wrong time" line. Should a detour get one too?

3. **A jump within a block can leave the wire on.**

       set r0, 1 / write r0, 6 / set r0, 0 / write r0, 6 / halt

   With `--stray 3 7` it writes 1 and halts as usual. Is the report's last line warning enough?

4. **A wrong jump can arm the wrong handler,** as README.md warns.

       onfault safe / set r1, 1 / write r1, 6 / jmp off
       off: set r1, 0 / write r1, 6 / onfault other / halt
       safe: write r2, 6 / halt
       other: halt

   With `--stray 4 10` a check trips, `other` handles it, and the wire stays on. The ticket for
   handlers allowed this. Should a report that names several handlers warn of it too?

5. **An older image with a handler and its signature in r0 never runs that handler.** One that was
   hardened at 45b9da8 turns the wire on, faults, and stops at its handler's first check with the wire
   still on. Only README.md warns of it. This goes with the open question in NOTES.md.

6. **A second `--stray` silently replaces the first.** On the program in 3, `--stray 3 7 --stray 1 3`
   makes only the second jump, and shows the wire going off, with no warning. Both jumps together
   would leave it on. Should a repeat be refused?

## 2027-01-08, a second review, of 69ae8f3
No bug was found. This review looked where the first didn't.

### What was tried
- 1,500 random programs of 50 to 45,000 instructions, against a separate model. Of those, 1,375 were
  hardened, and 32 filled code memory before they had all their checks. It agreed on each refusal for
  space, each size, the checks that were bought, and the "any block" addresses. Each jump that leaves
  the signature right was listed, stayed within its block or changed nothing, though these were only
  sampled where a value fits over 300 places. Each image ran as its original did, and came back the
  same from `list` and `assemble`.
- The 568 of them with no `onfault`, against the builds from before each of the last two tickets. The
  images, reports and runs were the same.
- Each bit of each jump's target flipped for good, in the three examples, at tight and ample budgets.
- Odd, huge, missing and repeated option values, and 60,000 readings in one run.
- Odd file names, and an output that's a redirected stream, a named pipe, a dangling link or over the
  file size limit. In 600 builds that were sent a signal at a random moment, the file was always the
  old image or the new.
- Each ASCII character at eight places in a line of assembly, and sources of up to 40 MB.

### For the owner to decide
These go on from the six above, and are written the same way. They aren't bugs by today's rules.

7. **A handler that counted on r0 being zero now turns the wire on.**

       onfault safe / read r1, 5 / load r2, r1 / halt
       safe: write r0, 6 / halt

   With `-r 2000` it printed `device 6 <- 0` at 45b9da8, when a fault cleared every register. The same
   image now prints `device 6 <- 3`, and a tripped check would write 1. The last ticket asked for the
   number, but README.md's warning about older images only covers a signature in r0, and this one's is
   in r15. Should it also say to look over older handlers that read r0 before they set it?

8. **A flipped bit that stays in code memory can get past every check.** Harden examples/antenna.s, and
   flip one bit so that `jmp 11` at address 31 becomes `jmp 15`. With `-r 165 -r 0 -r 1` the wire goes
   on, and the program goes round 15, 30 and 31 for good, with no fault. The same jump made once, by
   `--stray 31 15`, is caught, and the wire goes off. Likewise, each of the 16 flips of its `onfault`'s
   target goes unseen in a good run, and leaves the wire on after README.md's `--stray 9 17`.
   README.md supposes "one wrong jump" and "no other damage", but a student could take a flipped
   target for just that. Can code memory be hit? If so, should README.md or the report name this case?

9. **What's left of an older image passes its checks, since all builds use the same signatures.**

       read r1, 5 / cmpi r1, 165 / jz fire / halt / fire: set r0, 1 / write r0, 6 / halt
       read r1, 4 / write r1, 3 / halt

   Harden each line, and copy the second image over the first, as an upload that doesn't erase would.
   With `-r 0 --stray 1 8` it fires the wire and halts as usual, though the second program never names
   device 6. README.md supposes that a jump to outside the image faults, but an image doesn't hold its
   own length. Does an upload erase the rest of code memory? If not, should README.md say to?
