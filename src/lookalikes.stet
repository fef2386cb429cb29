// Finds the wrong jumps between blocks that leave the signature right, so that no check can see
// them.
import ./isa { Op }
import ./weave { Hardened }

pub table Likeness     | description: Str {
  same_callee          | "the signature fits each way into this routine"
  same_return          | "the signature fits each place that this routine returns to"
  own_route            | "the signature fits this route even at the wrong time"
  own_route_past_write | "the signature fits this route even at the wrong time, which can skip a device write"
  same_zero            | "the signature fits each place that a reset or a fault leads to"
}

// The signature that any of these blocks leaves is right at each of these addresses.
pub data Lookalike { likeness: Likeness, from: List<Size>, to: List<Size> }

pub fn lookalikes(hardened: Hardened) -> List<Lookalike> {
  routine_lookalikes(hardened) + mistimed_routes(hardened) + zero_lookalikes(hardened)
}

// A call or a return changes the stack, so a jump can't stand in for one, and every place where
// their values are right is a wrong one to land.
fn routine_lookalikes(hardened: Hardened) -> List<Lookalike> {
  var sources = Map<u16, Set<Size>>()
  var entrances = Map<u16, List<Size>>()
  var returns = Map<u16, List<Size>>()
  var passed_by_calls = Set<u16>()
  for address, note in hardened.notes {
    instruction = hardened.code[address]
    if note.role is :update | :adjustment {
      sources.get_or_insert(note.expected ^ instruction.value, Set()).add(note.block)
    }

    if note.role == :update or instruction.op is :call | :jmp {
      entrances.get_or_insert(note.expected, []).push(address)
    }

    if instruction.op == :call {
      passed_by_calls.add(note.expected)
      returns.get_or_insert(hardened.notes[address + 1].expected, []).push(address + 1)
    }
  }

  var found = List<Lookalike>()
  for value, blocks in sources {
    from = blocks.keys().sorted()
    if passed_by_calls.has(value) and entrances.get(value) is some(places) {
      // A lone block's jump to its own call isn't between blocks.
      to = places.filter(address => from != [hardened.notes[address].block])
      if not to.is_empty() { found.push(Lookalike { likeness: :same_callee, from, to }) }
    }

    if returns.get(value) is some(to) { found.push(Lookalike { likeness: :same_return, from, to }) }
  }

  found
}

// A route with no adjustment brings the block's own signature, so that's right at its far end from
// the moment that the block's update has run. It's just as right at an adjustment, and one that
// comes after a branch begins a way to another block. A jump to any other adjustment is within the
// block, and after one there's nothing left to skip but a `jmp`, or a `call`, which its routine's
// line covers.
fn mistimed_routes(hardened: Hardened) -> List<Lookalike> {
  var entrances = Map<u16, List<Size>>()
  var own_ops = List.filled(hardened.signatures.size, List<Op>())
  for address, note in hardened.notes {
    follows_branch = own_ops[note.block].last() is some(op) and op.flow == :branches
    if note.role == :update or (note.role == :adjustment and follows_branch) {
      entrances.get_or_insert(note.expected, []).push(address)
    }

    if note.role == :original { own_ops[note.block].push(hardened.code[address].op) }
  }

  var found = List<Lookalike>()
  for block, ops in own_ops {
    // Skipping a lone `jmp` changes nothing, and a routine's line gives the route of a `call`.
    if ops == [Op.jmp] or ops.has(:call) { continue }

    places = entrances.get(hardened.signatures[block]) else continue
    to = places.filter(address => hardened.block_reached(address) != block)
    likeness: Likeness = if ops.has(:write) { :own_route_past_write } else { :own_route }
    if not to.is_empty() { found.push(Lookalike { likeness, from: [block], to }) }
  }

  found
}

// Zero is right at the first block and at every handler, so a block that adjusts to zero for one of
// them can stray to another. With only the first block, it's a merge like any other.
fn zero_lookalikes(hardened: Hardened) -> List<Lookalike> {
  if hardened.handlers().all(address => address == 0) { return [] }

  var blocks = Set<Size>(), places = List<Size>()
  for address, note in hardened.notes {
    if note.expected == 0 { places.push(address) }
    if note.role == :adjustment and (note.expected ^ hardened.code[address].value) == 0 {
      blocks.add(note.block)
    }
  }

  if blocks.is_empty() { return [] }
  from = blocks.keys().sorted()
  to = places.filter(address => from != [hardened.notes[address].block])
  [Lookalike { likeness: :same_zero, from, to }]
}
