// Says what hardening did, for a person to read.
import unicode
import ./gaps { Gap, find_gaps }
import ./isa { instruction_bytes }
import ./lookalikes { Landing, lookalikes }
import ./weave { Hardened, Role }

pub fn report(hardened: Hardened) -> Text {
  "{summary(hardened)}{handler_line(hardened)}\n{block_table(hardened)}\n{gap_list(hardened)}"
}

fn summary(hardened: Hardened) -> Text {
  updates = bytes_of(hardened, :update)
  adjustments = bytes_of(hardened, :adjustment) + bytes_of(hardened, :detour_jump)
  """
    {hardened.signatures.size.with_noun("block")}, with the signature in r{hardened.register}.
    The image grew from {bytes_of(hardened, :original)} to {hardened.code.size * instruction_bytes} bytes.
    Updates take {updates}, adjustments {adjustments} and checks {bytes_of(hardened, :check)}.

    """
}

fn handler_line(hardened: Hardened) -> Text {
  handlers = hardened.handlers().map(address => place_text(hardened, address))
  if handlers.is_empty() { "" } else { "Faults are handled by {handlers.join(", ")}.\n" }
}

fn place_text(hardened: Hardened, address: Size) -> Text {
  "b{hardened.notes[address].block} at {address}"
}

fn bytes_of(hardened: Hardened, role: Role) -> Int {
  hardened.notes.count(note => note.role == role) * instruction_bytes
}

// The addresses from `first` to `last`, including both.
data Span { first: Size, last: Size }

Span is Shown {
  fn text(self) -> Text {
    if @first == @last { "{@first}" } else { "{@first}-{@last}" }
  }
}

// Adds an address that's above all of those in the spans.
fn extend_spans(edit spans: List<Span>, address: Size) {
  if edit spans.last() is some(span) and span.last + 1 == address {
    span.last = address
  } else {
    spans.push(Span { first: address, last: address })
  }
}

fn spans_text(spans: [Span]) -> Text { spans.map(span => span.text()).join(", ") }

data Row {
  original: List<Span> = [],
  hardened: List<Span> = [],
  checks: Size = 0,
  writes: Size = 0,
}

fn block_table(hardened: Hardened) -> Text {
  var rows = List.filled(hardened.signatures.size, Row {})
  for address, note in hardened.notes {
    edit row = rows[note.block]
    extend_spans(edit row.hardened, address)
    if note.role == :original { extend_spans(edit row.original, note.origin) }
    if note.role == :check { row.checks += 1 }
    if hardened.code[address].op == :write { row.writes += 1 }
  }

  var cells: List<List<Text>> = [["block", "signature", "was at", "is at", "writes", "checks"]]
  for block, row in rows {
    cells.push([
      "b{block}",
      "{hardened.signatures[block]}",
      spans_text(row.original),
      spans_text(row.hardened),
      "{row.writes}",
      "{row.checks}",
    ])
  }

  unicode.format_table(cells, [:left, :right, :left, :left, :right, :right])
}

fn gap_list(hardened: Hardened) -> Text {
  var exposed = Map<(Size, Gap), List<Span>>()
  for address, found in find_gaps(hardened) {
    gap = found else continue
    extend_spans(edit exposed.get_or_insert((hardened.notes[address].block, gap), []), address)
  }

  var lines = ""
  for (block, gap), spans in exposed {
    lines.add(
      "  any block -> b{block} at {spans_text(spans)}: can {gap.description()} before a check\n"
    )
  }

  for group in lookalikes(hardened) {
    from = group.from.map(block => "b{block}").join(", ")
    to = group.to.map(landing => landing_text(hardened, landing)).join(", ")
    lines.add("  {from} -> {to}: {group.likeness}\n")
  }

  if lines.is_empty() { lines = "  none\n" }
  "Wrong jumps between blocks that could go unnoticed:\n{lines}{blind_spots}\n"
}

fn landing_text(hardened: Hardened, landing: Landing) -> Text {
  match landing {
    :at(address) => place_text(hardened, address)
    :via(address) => "b{hardened.block_reached(address)} via {address}"
  }
}

const blind_spots = "Signatures also miss a jump within a block, even one that skips a write or takes a branch's other way."
