// Finds the addresses where a wrong jump could do something before any check sees that its
// signature is wrong. These are the report's "any block" lines.
import graph { Graph }
import ./isa { Instruction }
import ./weave { Hardened }

// What a wrong jump can do without being caught, with the worst first. A return counts because a
// wrong jump can leave any address on top of the stack, so nothing is known about where it leads.
pub table Escape | description: Str {
  writes         | "write to a device"
  halts          | "halt"
  returns        | "return"
  loops          | "loop forever"
}

// A store only counts in a program with a handler, which gets memory as the wrong jump left it.
pub type Gap = escapes(Escape) | caught_after_store

pub fn Gap.description(self) -> Str {
  match self {
    :escapes(escape) => escape.description
    :caught_after_store => "store to memory"
  }
}

// Says for each address what could follow a wrong jump to it. Unless the jump escapes, every route
// from there meets a check first, and that check trips, since updates never put a wrong signature
// right.
pub fn find_gaps(hardened: Hardened) -> List<Gap?> {
  claim result.size == hardened.code.size
  claim every address in 0..result.size {
    if result[address] is not some(:escapes(_)) {
      meets_check(hardened.code, address, hardened.code.size, may_store: true)
    }
  }

  claim every address in 0..result.size {
    if result[address] is none and hardened.code.any(instruction => instruction.op == :onfault) {
      meets_check(hardened.code, address, hardened.code.size, may_store: false)
    }
  }

  code = hardened.code
  routes = Graph.filled_by(code.size, (edit unchecked, address) => {
    op = code[address].op
    if op == :check { return }
    if op.flow.has_target { unchecked.add(code[address].value) }
    if op.flow is :continues | :branches { unchecked.add(address + 1) }
  })

  order = routes.postorder(List.filled_by(code.size, address => address))
  has_handler = code.any(instruction => instruction.op == :onfault)
  is_caught = find_caught(code, order, may_store: true)
  is_caught_before_store = find_caught(code, order, may_store: false)
  can_write = routes.ancestors(code.map(instruction => instruction.op == :write))
  can_halt = routes.ancestors(code.map(instruction => instruction.op == :halt))
  can_return = routes.ancestors(code.map(instruction => instruction.op == :ret))
  List.filled_by(code.size, address => {
    if is_caught[address] {
      return if has_handler and not is_caught_before_store[address] {
        :caught_after_store
      } else {
        none
      }
    }

    if can_write[address] { return :escapes(:writes) }
    if can_halt[address] { return :escapes(:halts) }
    if can_return[address] { :escapes(:returns) } else { :escapes(:loops) }
  })
}

// Every route from this address runs a check within so many steps, and doesn't escape before that,
// except by a store if it may.
pub spec fn meets_check(code: [Instruction], address: Int, steps: Int, may_store: Bool) -> Bool {
  decreases steps

  if steps <= 0 { return false }
  instruction = code.get(address) else return false
  op = instruction.op
  op == :check
    or (op is not :write | :halt | :ret
      and (op != :store or may_store)
      and (not op.flow.has_target or meets_check(code, instruction.value, steps - 1, may_store))
      and (op is :jmp | :call or meets_check(code, address + 1, steps - 1, may_store)))
}

// An address only counts as caught once all that it leads to do. So `order` should have those
// first, but a wrong order could only make the list longer.
fn find_caught(code: [Instruction], order: [u32], may_store: Bool) -> List<Bool> {
  claim result.size == code.size
  claim every address in 0..code.size {
    if result[address] { meets_check(code, address, code.size, may_store) }
  }

  var is_caught = List.filled(code.size, false)
  for done in 0..code.size {
    invariant every other in 0..code.size {
      if is_caught[other] { meets_check(code, other, done, may_store) }
    }

    prove every other in 0..code.size {
      if is_caught[other] { meets_check(code, other, done + 1, may_store) }
    } by {
      more_steps_will_do(code, other, done, may_store)
    }

    address = Int(order[done])
    Instruction { op, value, .. } = code[address]
    is_caught[address] = match op.flow {
      :continues if op == :store => may_store and is_caught[address + 1]
      :continues => op == :check or (op != :write and is_caught[address + 1])
      :branches => is_caught[address + 1] and is_caught[value]
      :jumps | :calls => is_caught[value]
      :returns | :halts => false
    }
  }

  is_caught
}

proof fn more_steps_will_do(code: [Instruction], address: Int, steps: Int, may_store: Bool) {
  decreases steps
  claim if meets_check(code, address, steps, may_store) {
    meets_check(code, address, steps + 1, may_store)
  }

  if steps > 0 and code.get(address) is some(instruction) {
    more_steps_will_do(code, instruction.value, steps - 1, may_store)
    more_steps_will_do(code, address + 1, steps - 1, may_store)
  }
}
