// Finds the wrong jumps that could go unnoticed in hardened code. There are two kinds: those that
// leave the signature wrong but do something before any check sees it, and those that leave it
// right.
import graph { Graph }
import ./isa { Instruction, Op }
import ./weave { Hardened }

// What can happen before a check, with the worst first. A return counts because a wrong jump can
// leave any address on top of the stack, so nothing is known about where it leads. A store only
// counts in a program with a handler, which gets memory as the wrong jump left it.
pub table Escape | description: Str {
  writes         | "write to a device"
  halts          | "halt"
  returns        | "return"
  loops          | "loop forever"
  stores         | "store to memory"
}

// Says for each address what could follow a wrong jump to it. None means that every route from
// there meets a check first, and that check trips, since updates never put a wrong signature right.
// That's true of `:stores` as well, but by then memory may have changed.
pub fn escapes(hardened: Hardened) -> List<Escape?> {
  claim result.size == hardened.code.size
  claim every address in 0..result.size {
    if result[address] is none | some(:stores) {
      meets_check(hardened.code, address, hardened.code.size, may_store: true)
    }
  }

  claim every address in 0..result.size {
    if result[address] is none and hardened.code.any(instruction => instruction.op == :onfault) {
      meets_check(hardened.code, address, hardened.code.size, may_store: false)
    }
  }

  code = hardened.code
  routes = Graph.filled_by(code.size, (edit unchecked, address) => {
    op = code[address].op
    if op == :check { return }
    if op.flow.has_target { unchecked.add(code[address].value) }
    if op.flow is :continues | :branches { unchecked.add(address + 1) }
  })

  order = routes.postorder(List.filled_by(code.size, address => address))
  has_handler = code.any(instruction => instruction.op == :onfault)
  is_caught = find_caught(code, order, may_store: true)
  is_caught_before_store = find_caught(code, order, may_store: false)
  can_write = routes.ancestors(code.map(instruction => instruction.op == :write))
  can_halt = routes.ancestors(code.map(instruction => instruction.op == :halt))
  can_return = routes.ancestors(code.map(instruction => instruction.op == :ret))
  List.filled_by(code.size, address => {
    if is_caught[address] {
      return if has_handler and not is_caught_before_store[address] { :stores } else { none }
    }

    if can_write[address] { return :writes }
    if can_halt[address] { return :halts }
    if can_return[address] { :returns } else { :loops }
  })
}

// Every route from this address runs a check within so many steps, and doesn't escape before that,
// except by a store if it may.
pub spec fn meets_check(code: [Instruction], address: Int, steps: Int, may_store: Bool) -> Bool {
  decreases steps

  if steps <= 0 { return false }
  instruction = code.get(address) else return false
  op = instruction.op
  op == :check
    or (op is not :write | :halt | :ret
      and (op != :store or may_store)
      and (not op.flow.has_target or meets_check(code, instruction.value, steps - 1, may_store))
      and (op is :jmp | :call or meets_check(code, address + 1, steps - 1, may_store)))
}

// An address only counts as caught once all that it leads to do. So `order` should have those
// first, but a wrong order could only make the list longer.
fn find_caught(code: [Instruction], order: [u32], may_store: Bool) -> List<Bool> {
  claim result.size == code.size
  claim every address in 0..code.size {
    if result[address] { meets_check(code, address, code.size, may_store) }
  }

  var is_caught = List.filled(code.size, false)
  for done in 0..code.size {
    invariant every other in 0..code.size {
      if is_caught[other] { meets_check(code, other, done, may_store) }
    }

    prove every other in 0..code.size {
      if is_caught[other] { meets_check(code, other, done + 1, may_store) }
    } by {
      more_steps_will_do(code, other, done, may_store)
    }

    address = Int(order[done])
    Instruction { op, value, .. } = code[address]
    is_caught[address] = match op.flow {
      :continues if op == :store => may_store and is_caught[address + 1]
      :continues => op == :check or (op != :write and is_caught[address + 1])
      :branches => is_caught[address + 1] and is_caught[value]
      :jumps | :calls => is_caught[value]
      :returns | :halts => false
    }
  }

  is_caught
}

proof fn more_steps_will_do(code: [Instruction], address: Int, steps: Int, may_store: Bool) {
  decreases steps
  claim if meets_check(code, address, steps, may_store) {
    meets_check(code, address, steps + 1, may_store)
  }

  if steps > 0 and code.get(address) is some(instruction) {
    more_steps_will_do(code, instruction.value, steps - 1, may_store)
    more_steps_will_do(code, address + 1, steps - 1, may_store)
  }
}

pub table Likeness     | description: Str {
  same_callee          | "the signature fits each way into this routine"
  same_return          | "the signature fits each place that this routine returns to"
  own_route            | "the signature fits this route even at the wrong time"
  own_route_past_write | "the signature fits this route even at the wrong time, which can skip a device write"
  same_zero            | "the signature fits each place that a reset or a fault leads to"
}

// The signature that any of these blocks leaves is right at each of these addresses.
pub data Lookalike { likeness: Likeness, from: List<Size>, to: List<Size> }

pub fn lookalikes(hardened: Hardened) -> List<Lookalike> {
  routine_lookalikes(hardened) + mistimed_routes(hardened) + zero_lookalikes(hardened)
}

// A call or a return changes the stack, so a jump can't stand in for one, and every place where
// their values are right is a wrong one to land.
fn routine_lookalikes(hardened: Hardened) -> List<Lookalike> {
  var sources = Map<u16, Set<Size>>()
  var entrances = Map<u16, List<Size>>()
  var returns = Map<u16, List<Size>>()
  var passed_by_calls = Set<u16>()
  for address, note in hardened.notes {
    instruction = hardened.code[address]
    if note.role is :update | :adjustment {
      sources.get_or_insert(note.expected ^ instruction.value, Set()).add(note.block)
    }

    if note.role == :update or instruction.op is :call | :jmp {
      entrances.get_or_insert(note.expected, []).push(address)
    }

    if instruction.op == :call {
      passed_by_calls.add(note.expected)
      returns.get_or_insert(hardened.notes[address + 1].expected, []).push(address + 1)
    }
  }

  var found = List<Lookalike>()
  for value, blocks in sources {
    from = blocks.keys().sorted()
    if passed_by_calls.has(value) and entrances.get(value) is some(places) {
      // A lone block's jump to its own call isn't between blocks.
      to = places.filter(address => from != [hardened.notes[address].block])
      if not to.is_empty() { found.push(Lookalike { likeness: :same_callee, from, to }) }
    }

    if returns.get(value) is some(to) { found.push(Lookalike { likeness: :same_return, from, to }) }
  }

  found
}

// A route with no adjustment brings the block's own signature, so that's right at its far end from
// the moment that the block's update has run. It's just as right at an adjustment, and one that
// comes after a branch begins a way to another block. A jump to any other adjustment is within the
// block, and after one there's nothing left to skip but a `jmp`, or a `call`, which its routine's
// line covers.
fn mistimed_routes(hardened: Hardened) -> List<Lookalike> {
  var entrances = Map<u16, List<Size>>()
  var own_ops = List.filled(hardened.signatures.size, List<Op>())
  for address, note in hardened.notes {
    follows_branch = own_ops[note.block].last() is some(op) and op.flow == :branches
    if note.role == :update or (note.role == :adjustment and follows_branch) {
      entrances.get_or_insert(note.expected, []).push(address)
    }

    if note.role == :original { own_ops[note.block].push(hardened.code[address].op) }
  }

  var found = List<Lookalike>()
  for block, ops in own_ops {
    // Skipping a lone `jmp` changes nothing, and a routine's line gives the route of a `call`.
    if ops == [Op.jmp] or ops.has(:call) { continue }

    places = entrances.get(hardened.signatures[block]) else continue
    to = places.filter(address => hardened.block_reached(address) != block)
    likeness: Likeness = if ops.has(:write) { :own_route_past_write } else { :own_route }
    if not to.is_empty() { found.push(Lookalike { likeness, from: [block], to }) }
  }

  found
}

// Zero is right at the first block and at every handler, so a block that adjusts to zero for one of
// them can stray to another. With only the first block, it's a merge like any other.
fn zero_lookalikes(hardened: Hardened) -> List<Lookalike> {
  if hardened.handlers().all(address => address == 0) { return [] }

  var blocks = Set<Size>(), places = List<Size>()
  for address, note in hardened.notes {
    if note.expected == 0 { places.push(address) }
    if note.role == :adjustment and (note.expected ^ hardened.code[address].value) == 0 {
      blocks.add(note.block)
    }
  }

  if blocks.is_empty() { return [] }
  from = blocks.keys().sorted()
  to = places.filter(address => from != [hardened.notes[address].block])
  [Lookalike { likeness: :same_zero, from, to }]
}
