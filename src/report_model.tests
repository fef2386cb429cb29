// A slow model of what the report should say, which shares nothing with the blocks, gaps and
// lookalikes modules. It takes the register's value on a legal path from the notes, which are
// proved right.
import ./excuses { excuse_for, next_original }
import ./isa { Instruction }
import ./report_reader { Printed, PrintedBlock }
import ./weave { Hardened }

// Follows every route from an address, with each branch going both ways. Returns the words for the
// worst that can happen before a check trips, or none if one always trips first.
pub fn worst_after(hardened: Hardened, start: Int, start_value: u16) -> Str? {
  var places: List<(Int, u16)> = [(start, start_value)]
  var halts = false, returns = false, stores = false

  // A route that's longer than the code has a loop.
  for _ in 0..=hardened.code.size {
    if places.is_empty() { break }
    for (address, value) in replace(edit places, []) {
      instruction = hardened.code[address]
      op = instruction.op
      if op == :write { return "can write to a device before a check" }
      if op == :check and value != instruction.value { continue }
      halts = halts or op == :halt
      returns = returns or op == :ret
      stores = stores or op == :store

      left = value_after(hardened, address, value)
      if op.flow.has_target { places.push_unique((instruction.value, left)) }
      if op.flow is :continues | :branches { places.push_unique((address + 1, left)) }
    }
  }

  if halts { return "can halt before a check" }
  if returns { return "can return before a check" }
  if not places.is_empty() { return "can loop forever before a check" }
  if stores and hardened.code.any(instruction => instruction.op == :onfault) {
    return "can store to memory before a check"
  }

  none
}

pub fn value_after(hardened: Hardened, address: Int, value: u16) -> u16 {
  instruction = hardened.code[address]
  is_change = instruction.op == :xori and instruction.a == hardened.register
  if is_change { value ^ instruction.value } else { value }
}

// What the register holds on a legal path once this instruction has run.
pub fn value_left(hardened: Hardened, from: Int) -> u16 {
  value_after(hardened, from, hardened.notes[from].expected)
}

// The block's instructions after which a jump to this address finds the signature right.
pub fn fitting_from(hardened: Hardened, block: PrintedBlock, to: Int) -> List<Int> {
  block.is_at.filter(from => value_left(hardened, from) == hardened.notes[to].expected)
}

pub fn expected_mistimed_lines(hardened: Hardened, printed: Printed) -> List<Text> {
  var lines = List<Text>()
  for index, block in printed.blocks {
    var places = List<Text>()
    for to, note in hardened.notes {
      if note.expected != block.signature or printed.routine_pairs.has((index, to)) { continue }
      sources = fitting_from(hardened, block, to)
      if sources.all(from => excuse_for(hardened, block.is_at, from, to) is not none) { continue }

      entered = hardened.notes[next_original(hardened, to)].block
      places.push(if block.is_at.has(to) { "b{entered} via {to}" } else { "b{note.block} at {to}" })
    }

    if places.is_empty() { continue }
    ending = if block.writes > 0 { ", which can skip a device write" } else { "" }
    reason = "the signature fits this route even at the wrong time{ending}"
    lines.push("b{index} -> {places.join(", ")}: {reason}")
  }

  lines
}

pub fn expected_zero_line(original: [Instruction], hardened: Hardened, printed: Printed) -> Text? {
  if not original.any(instruction => instruction.op == :onfault and instruction.value != 0) {
    return none
  }

  var sources = List<Text>(), places = List<Text>()
  for index, block in printed.blocks {
    if block.is_at.any(from => value_left(hardened, from) == 0) { sources.push("b{index}") }
  }

  if sources.is_empty() { return none }
  for to, note in hardened.notes {
    is_own = sources.size == 1 and sources[0] == "b{note.block}"
    if note.expected == 0 and not is_own { places.push("b{note.block} at {to}") }
  }

  reason = "the signature fits each place that a reset or a fault leads to"
  "{sources.join(", ")} -> {places.join(", ")}: {reason}"
}

pub fn expected_fourth_line(original: [Instruction], printed: Printed) -> Text {
  var handlers = List<Text>()
  for index, block in printed.blocks {
    if original.has(Instruction { op: :onfault, value: u16(block.was_at[0]) }) {
      handlers.push("b{index} at {block.is_at[0]}")
    }
  }

  if handlers.is_empty() { "" } else { "Faults are handled by {handlers.join(", ")}." }
}
