// These tests read the report with report_reader.tests, and judge it by report_model.tests.
import ./assembler { assemble }
import ./excuses { excuse_for }
import ./harden { harden }
import ./helpers { harden_tightly, outcome }
import ./isa { Instruction }
import ./machine { Stray }
import ./report_model as model
import ./report_reader { Printed, read_report }
import ./samples

fn expect_right_table(original: [Instruction], hardened: Hardened, printed: Printed) {
  code = hardened.code
  expect printed.blocks.flat_map(block => block.was_at) == List.filled_by(original.size, at => at)
  expect printed.blocks.flat_map(block => block.is_at).sorted()
    == List.filled_by(code.size, at => at)
  for index, block in printed.blocks {
    expect block.was_at.all(address => hardened.block_of[address] == index)

    top = block.is_at[0]
    expect block.signature == model.value_after(hardened, top, hardened.notes[top].expected)
    expect block.writes == block.was_at.count(address => original[address].op == :write)
    expect block.checks == block.is_at.count(address => code[address].op == :check)
  }
}

fn expect_right_report(original: [Instruction], hardened: Hardened) {
  printed = read_report(report(hardened))
  expect_right_table(original, hardened, printed)
  expect printed.fourth_line == model.expected_fourth_line(original, printed)

  // Every jump brings either a wrong signature or the right one.
  expect_wrong_signatures_caught_or_listed(hardened, printed)
  expect_right_signatures_excused_or_listed(hardened, printed)

  // A list that named everything would pass those too, so these ask for no more than is true.
  for to, note in hardened.notes {
    expect printed.from_any_block.get(to) == model.worst_after(hardened, to, note.expected ^ 1)
  }

  for (block, to) in printed.pairs {
    expect not model.fitting_from(hardened, printed.blocks[block], to).is_empty()
  }

  expect printed.mistimed_lines == model.expected_mistimed_lines(hardened, printed)
  expect printed.zero_line == model.expected_zero_line(original, hardened, printed)
}

fn expect_wrong_signatures_caught_or_listed(hardened: Hardened, printed: Printed) {
  values = Set.of(List.filled_by(hardened.code.size, from => model.value_left(hardened, from)))
  for to, note in hardened.notes {
    if printed.lists_escape(to) { continue }
    for value in values.filter(value => value != note.expected) {
      expect model.worst_after(hardened, to, value) == printed.from_any_block.get(to)
    }
  }
}

fn expect_right_signatures_excused_or_listed(hardened: Hardened, printed: Printed) {
  for index, block in printed.blocks {
    for to, landing in hardened.code {
      for from in model.fitting_from(hardened, block, to) {
        match excuse_for(hardened, block.is_at, from, to) {
          none => expect printed.pairs.has((index, to)) or printed.lists_escape(to)
          some(:own_detour) => expect printed.pairs.has((index, landing.value))
          some(:within_block | :harmless) => {}
        }
      }
    }
  }
}

test "the printed list has every wrong jump that any route could miss" (
  seed: Int,
  spare_checks: u8,
) {
  set_time_limit(120s)
  original = samples.program(seed)
  expect_right_report(original, harden_tightly(original, spare_checks))
}

test "the printed list is right for every small program, at every budget" {
  set_time_limit(120s)
  for original in samples.every_program(each(1..=4)) {
    for allowed in 0..=original.size {
      hardened = harden(original, 4 * allowed) catch harden.Refusal(:over_budget(_, _)) { continue }
      expect_right_report(original, hardened)
    }
  }
}

test "a jump into a routine that skips the call is listed" {
  source = """
            call pulse
            halt
    pulse:  set r0, 1
            write r0, 2   ; heater on
            call wait
            jc abort
            set r0, 0
            write r0, 2   ; heater off
            ret
    wait:   read r1, 1
            cmpi r1, 1
            jc abort
            ret
    abort:  set r0, 0
            write r0, 2
            halt
    """
  hardened = harden(assemble(source), 1000)
  expect outcome(hardened.code, [5]) == ([1, 0], :halted)

  // From b2's write to the top of `wait`, which then returns to the caller of `pulse`.
  expect outcome(hardened.code, [5], Stray { from: 9, to: 21 }) == ([1], :halted)
  expect read_report(report(hardened)).pairs.has((2, 21))
}

test "a jump out of a routine that skips the return is listed" {
  hardened = harden(assemble("call outer\nhalt\nouter: call inner\nret\ninner: ret"), 1000)

  // From just before the `ret` of b4, `inner`, to where it leads. Its return address is left
  // behind.
  expect hardened.code[16].op == :ret and hardened.code[8].op == :call
  expect read_report(report(hardened)).pairs.has((4, 9))
}

test "a jump on to the next block that skips a write is listed" {
  source = "set r0, 1\nwrite r0, 2\nset r0, 0\nwrite r0, 2\njmp end\nend: halt"
  hardened = harden(assemble(source), 1000)
  expect outcome(hardened.code, [5]) == ([1, 0], :halted)

  // From the write that turns the heater on to the top of `end`, so it's never turned off.
  expect outcome(hardened.code, [5], Stray { from: 3, to: 8 }) == ([1], :halted)
  expect read_report(report(hardened)).pairs.has((0, 8))
}

test "a jump that takes the other way of a branch is listed" {
  source = "read r1, 5\ncmpi r1, 165\njnz no\nset r0, 1\nwrite r0, 6\nhalt\nno: halt"
  hardened = harden(assemble(source), 1000)
  expect outcome(hardened.code, [5]) == ([], :halted)

  // From the read to just past the branch, which fires a burn wire that nobody commanded.
  expect outcome(hardened.code, [5], Stray { from: 1, to: 5 }) == ([1], :halted)
  expect read_report(report(hardened)).pairs.has((0, 5))
}

test "a jump from the way back to the start into a handler is listed" {
  hardened = harden(assemble("onfault safe\nread r0, 1\njmp 0\nsafe: write r0, 2\nhalt"), 1000)
  expect outcome(hardened.code, [5]) == ([], :out_of_readings)

  // From just before the `jmp` to the top of `safe`, which runs though there was no fault.
  expect outcome(hardened.code, [5], Stray { from: 4, to: 6 }) == ([5], :halted)
  expect read_report(report(hardened)).pairs.has((0, 6))
}

test "if both ways of a branch bring zero, a jump from one to the other is listed by its end" {
  hardened = harden(assemble("onfault safe\njmp wait\nwait: jz 0\nsafe: halt"), 0)
  printed = read_report(report(hardened))
  expect printed.mistimed_lines == [
    "b0 -> b1 at 3: the signature fits this route even at the wrong time",
    "b1 -> b2 via 5, b0 via 8: the signature fits this route even at the wrong time",
  ]

  // Zero is right at b1's own `jmp 0` as well, but that doesn't begin a way.
  expect hardened.code[9] == Instruction { op: :jmp, value: 0 }
  expect printed.zero_line
    == "b1 -> b0 at 0, b2 at 6: the signature fits each place that a reset or a fault leads to"
}
