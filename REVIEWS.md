# Reviews

## 2027-01-08, of c86c529
No bug was found.

### What was tried
- 20,000 random programs of 2 to 45 instructions, at tight and ample budgets, against a separate model
  of README.md's rules. It agreed on the assembled bytes, each refusal, the blocks, the order of the
  checks, and the runs with and without `--stray`.
- In the 18,135 that were hardened, a jump from each instruction to every address, 65 million in all.
  Each was caught, was listed, stayed within its block or changed nothing.
- Images that fill code memory, or overflow it by one instruction, made of blocks, writes, calls,
  loops or handlers. Each took 0.1 s or less.
- Odd assembly: a byte-order mark, mixed line ends, Unicode spaces, other encodings, huge numbers, and
  labels that look like registers or operations.
- Images cut short or replaced while in use, an output that's linked to the input, two builds to one
  file, a full standard output, and each command piped into the next.
- README.md's runs, and the owner's cases as the last ticket left them.

### For the owner to decide
These aren't bugs by today's rules, but each could hurt a user. Each program is hardened without
`--budget`, `/` stands for a line end, and device 6 is a burn wire.

1. **A wrong jump that's caught can still fire the wire, through data memory.**

       start: onfault start / load r1, r2 / write r1, 6 / read r3, 5 / cmpi r3, 165 / jnz start
       set r1, 1 / store r1, r2 / jmp start

   With `-r 0 -r 0` it only writes 0. Add `--stray 6 9`, and the `store` runs before the check trips.
   Memory is kept, so it prints `device 6 <- 1` on every round from then on. Address 9 isn't listed,
   since any fault counts as noticing. Should a `store` before a check be listed, in a program that
   has a handler?

2. **A jump "within a block" can start another block, by way of a detour.**

       read r1, 5 / cmpi r1, 165 / jz fire / cmpi r1, 166 / jz fire / halt
       fire: set r0, 1 / write r0, 6 / halt

   With `-r 0 --stray 4 18` it fires the wire with no command, and halts as usual. No line names 18,
   which is b0's detour, or the top of `fire`. Only the report's last line warns of it. With just one
   `jz fire`, the same mishap gets a "wrong time" line. Should a detour get one too?

3. **A jump within a block can leave the wire on.**

       set r0, 1 / write r0, 6 / set r0, 0 / write r0, 6 / halt

   With `--stray 3 7` it writes 1 and halts as usual. Is the report's last line warning enough?

4. **A wrong jump can arm the wrong handler,** as README.md warns.

       onfault safe / set r1, 1 / write r1, 6 / jmp off
       off: set r1, 0 / write r1, 6 / onfault other / halt
       safe: write r2, 6 / halt
       other: halt

   With `--stray 4 10` a check trips, `other` handles it, and the wire stays on. The ticket for
   handlers allowed this. Should a report that names several handlers warn of it too?

5. **An older image with a handler and its signature in r0 never runs that handler.** One that was
   hardened at 45b9da8 turns the wire on, faults, and stops at its handler's first check with the wire
   still on. Only README.md warns of it. This goes with the open question in NOTES.md.

6. **A second `--stray` silently replaces the first.** On the program in 3, `--stray 3 7 --stray 1 3`
   makes only the second jump, and shows the wire going off, with no warning. Both jumps together
   would leave it on. Should a repeat be refused?
