import ./assembler { assemble }
import ./blocks
import ./harden { harden }

const source = """
        call send
        call send
        jz 0
        halt
  send: set r0, 1
        write r0, 2
        ret
  """

test "a flipped bit in any instruction's value or register fails the audit" {
  original = assemble(source)
  good = harden(original, 100)
  expect passes(original, good, 100)
  for address in 0..good.code.size {
    for bit in 0..16 {
      var bad = copy good
      bad.code[address].value ^= u16(1) << bit
      expect not passes(original, bad, 100)
    }

    if not good.code[address].op.operands.has_a { continue }
    var bad = copy good
    bad.code[address].a ^= 1
    expect not passes(original, bad, 100)
  }
}

test "an addition that sets flags, or takes a register from the program, fails the audit" {
  original = assemble(source)
  var sets_flags = harden(original, 100)
  sets_flags.code[0].op = :addi
  expect not passes(original, sets_flags, 100)

  takes_r0 = weave.weave(original, blocks.split(original), 0, List.filled(original.size, true))
  expect not passes(original, takes_r0, 100)
}

test "overspending fails the audit" {
  original = assemble(source)
  expect not passes(original, harden(original, 8), 7)
}

test "a repeated signature fails the audit" {
  original = assemble("halt\nhalt")
  var twins = harden(original, 0)
  twins.signatures[1] = twins.signatures[0]
  twins.notes[2].expected = twins.signatures[0]
  twins.notes[3].expected = twins.signatures[0]
  expect has_sound_notes(original, twins) and not passes(original, twins, 0)
}

// Audits a program that has just one check, before the instruction at this address.
fn passes_with_check_at(program: Str, address: Size) -> Bool {
  original = assemble(program)
  has_check = List.filled_by(original.size, at => at == address)
  passes(original, weave.weave(original, blocks.split(original), 15, has_check), 100)
}

test "a write that a legal route reaches with no check fails the audit" {
  expect passes_with_check_at("write r0, 0\nwrite r0, 0\njmp 0", 0)
  expect passes_with_check_at("shr r0\nwrite r0, 0\nhalt", 0)
  expect not passes_with_check_at("write r0, 0\nwrite r0, 0\njmp 0", 1)
  expect not passes_with_check_at("shr r0\nwrite r0, 0\njmp 1", 0)
  expect not passes_with_check_at("call 2\nwrite r0, 0\nret", 0)
  expect not passes_with_check_at("halt\nwrite r0, 0\nhalt", 0)

  original = assemble(source)
  unchecked = weave.weave(original, blocks.split(original), 15, List.filled(original.size, false))
  expect not passes(original, unchecked, 100)

  // It doesn't help for the notes to say that there was one.
  var boasts = copy unchecked
  for edit note in boasts.notes {
    if note.stage == :signed { note.stage = :checked }
  }

  expect not passes(original, boasts, 100)
}

test "added instructions that never lead on to the program's fail the audit" {
  original = assemble("jz 1\nhalt")
  good = harden(original, 0)
  last = good.code.size - 1
  expect good.notes[last].role == :detour_jump

  var spins = copy good
  spins.code[last].value = u16(last)
  expect has_sound_notes(original, spins) and not passes(original, spins, 0)

  // This one goes round by way of a second jump.
  var circles = copy spins
  circles.code.push(circles.code[last])
  circles.notes.push(circles.notes[last])
  circles.code[last].value = u16(last + 1)
  expect has_sound_notes(original, circles) and not passes(original, circles, 0)
}

test "the longest row of added instructions passes the audit, and a longer one fails" {
  original = assemble("jz 1\nret")
  var hardened = harden(original, 100)
  last = hardened.code.size - 1
  expect passes(original, hardened, 100)

  hardened.code.push(hardened.code[last])
  hardened.notes.push(hardened.notes[last])
  hardened.code[last].value = u16(last + 1)
  expect has_sound_notes(original, hardened) and not passes(original, hardened, 100)
}

test "a block with no update fails the audit, though it does what the original does" {
  original = assemble("jz 1\nhalt")
  var shared = harden(original, 0)
  first = shared.notes[1]
  shared.code = assemble("xori r15, {first.expected}\njz 2\nhalt")
  shared.notes = [shared.notes[0], first, Note { ..first, origin: 1 }]
  expect has_sound_notes(original, shared) and not passes(original, shared, 0)

  // It doesn't help to leave the block's signature out, or to deny that it's a block.
  shared.signatures.truncate(1)
  expect not passes(original, shared, 0)
  shared.block_of = [0, 0]
  expect not passes(original, shared, 0)
}

test "a route around a block's update fails the audit" {
  original = assemble("jmp 1\nhalt")
  var skips = harden(original, 0)
  [_, jump, _, halt] = copy skips.notes else panic("each block has an update and an instruction")

  // The jump leads to a second halt, which runs with the first block's signature.
  skips.code[1].value = 4
  skips.code.push(Instruction { op: :halt })
  skips.notes.push(Note { ..halt, expected: jump.expected })
  expect has_sound_notes(original, skips)
  for stage in weave.Stage.all {
    skips.notes[4].stage = stage
    expect not passes(original, skips, 0)
  }
}

test "a block that's never reached fails the audit if it's dropped" {
  original = assemble("halt\nhalt")
  var dropped = harden(original, 0)
  dropped.code.truncate(2)
  dropped.notes.truncate(2)
  expect has_sound_notes(original, dropped) and not passes(original, dropped, 0)
}

test "an addition that an image can't hold fails the audit" {
  original = assemble(source)
  var unreadable = harden(original, 100)
  unreadable.code[0].b = 1
  expect isa.decode(isa.encode(unreadable.code)) fails :not_an_instruction(0)
  expect not passes(original, unreadable, 100)
}

test "an onfault that names anything but its handler's update fails the audit" {
  original = assemble("onfault safe\nonfault other\njz safe\nother: halt\nsafe: jmp safe")
  good = harden(original, 100)
  expect good.code[1].op == :onfault
  for address in 0..=good.code.size {
    var moved = copy good
    moved.code[1].value = u16(address)
    expect passes(original, moved, 100) == (moved.code[1] == good.code[1])
  }
}

test "a handler that doesn't take the zero of a fault fails the audit" {
  original = assemble("onfault 2\nhalt\nhalt")
  var bad = harden(original, 0)
  top = bad.code[1].value
  bad.notes[top].expected = 1
  bad.code[top].value ^= 1
  expect not passes(original, bad, 0)
}

test "a signature in r0 fails the audit if there's a handler" {
  for (program, is_sound) in [("jmp 1\nhalt", true), ("onfault 1\nhalt", false)] {
    original = assemble(program)
    in_r0 = weave.weave(original, blocks.split(original), 0, [true, true])
    expect passes(original, in_r0, 100) == is_sound
  }
}
