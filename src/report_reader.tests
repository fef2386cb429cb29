// Reads the report's text back as a user would, and fails a test if it has the wrong form.

pub data PrintedBlock {
  signature: Int,
  was_at: List<Int>,
  is_at: List<Int>,
  writes: Int,
  checks: Int,
}

pub data Printed {
  fourth_line: Text,
  blocks: List<PrintedBlock> = [],
  from_any_block: Map<Int, Text> = Map(),  // what can follow a jump to each address
  pairs: Set<(Int, Int)> = Set(),          // a block, and an address that it can jump to
  routine_pairs: Set<(Int, Int)> = Set(),  // those of the pairs that a routine's line gives
  mistimed_lines: List<Text> = [],
  zero_line: Text? = none,
}

// Whether a line says that a jump to this address may never be caught. One for a store says that it
// still is.
pub fn Printed.lists_escape(self, to: Int) -> Bool {
  @from_any_block.get(to) is some(reason) and reason != "can store to memory before a check"
}

fn number_in(text: Str) -> Int {
  text.trim().trim_prefix("b").to_int() else panic("not a number")
}

fn around(text: Str, separator: Str) -> (Str, Str) {
  (before, some(after)) = text.cut_text(separator) else panic("the line has the wrong form")
  (before, after)
}

// Reads text such as "3-5, 9".
fn addresses_in(text: Str) -> List<Int> {
  var addresses = List<Int>()
  for span in text.split(',') {
    (first, last) = span.cut('-')
    for address in number_in(first)..=number_in(last else first) { addresses.push(address) }
  }

  addresses
}

pub fn read_report(text: Str) -> Printed {
  var printed = Printed { fourth_line: text.lines()[3] }
  (top, list) = around(text, "\nWrong jumps between blocks that could go unnoticed:\n")
  for line in around(top, "checks\n").1.lines() {
    cells = line.split_text("  ").filter(cell => not cell.is_blank())
    [name, signature, was_at, is_at, writes, checks] = cells else panic("a row has six cells")
    expect number_in(name) == printed.blocks.size
    printed.blocks.push(PrintedBlock {
      signature: number_in(signature),
      was_at: addresses_in(was_at),
      is_at: addresses_in(is_at),
      writes: number_in(writes),
      checks: number_in(checks),
    })
  }

  for line in list.lines() {
    if line.starts_with("  ") and line != "  none" { printed.read_entry(line.trim()) }
  }

  expect list.contains("  none\n")
    == (printed.from_any_block.is_empty() and printed.pairs.is_empty())
  printed
}

fn Printed.read_entry(edit self, line: Str) {
  (from, rest) = around(line, " -> ")
  (to, reason) = around(rest, ": ")
  is_mistimed = reason.contains("wrong time")
  is_zero = reason.contains("a reset or a fault")

  // The lines for the wrong time come last, apart from the one for zero.
  expect @zero_line is none
  expect is_mistimed or is_zero or @mistimed_lines.is_empty()
  if is_mistimed { @mistimed_lines.push(line) }
  if is_zero { @zero_line = line }

  if from == "any block" {
    for address in @read_place(to) { @from_any_block[address] = reason }
    return
  }

  for place in to.split(',') {
    for address in @read_place(place) {
      for block in from.split(',') {
        @pairs.add((number_in(block), address))
        if not is_mistimed and not is_zero { @routine_pairs.add((number_in(block), address)) }
      }
    }
  }
}

// Reads text such as "b2 at 3-5", which has to agree with the table, or "b2 via 9".
fn Printed.read_place(self, text: Str) -> List<Int> {
  if text.cut_text(" via ") is (_, some(address)) { return [number_in(address)] }

  (block, spans) = around(text, " at ")
  addresses = addresses_in(spans)
  expect addresses.all(address => @blocks[number_in(block)].is_at.has(address))
  addresses
}
