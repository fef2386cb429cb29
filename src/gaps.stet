// Finds the addresses where a wrong jump could do something before any check sees that its
// signature is wrong. These are the report's "any block" lines.
import graph { Graph }
import ./isa { Instruction }
import ./weave { Hardened }

// What a wrong jump can do without being caught, with the worst first. A return counts because a
// wrong jump can leave any address on top of the stack, so nothing is known about where it leads.
pub table Escape | description: Str {
  writes         | "write to a device"
  halts          | "halt"
  returns        | "return"
  loops          | "loop forever"
}

// A store only counts in a program with a handler, which gets memory as the wrong jump left it.
pub type Gap = escapes(Escape) | caught_after_store

pub fn Gap.description(self) -> Str {
  match self {
    :escapes(escape) => escape.description
    :caught_after_store => "store to memory"
  }
}

// Says for each address what could follow a wrong jump to it. Unless the jump escapes, every route
// from there meets a check first, and that check trips, since updates never put a wrong signature
// right.
pub fn find_gaps(hardened: Hardened) -> List<Gap?> {
  claim result.size == hardened.code.size
  claim every address in 0..result.size {
    if result[address] is not some(:escapes(_)) {
      meets_check(hardened.code, address, hardened.code.size, may_store: true)
    }
  }

  claim every address in 0..result.size {
    if result[address] is none and hardened.code.any(instruction => instruction.op == :onfault) {
      meets_check(hardened.code, address, hardened.code.size, may_store: false)
    }
  }

  code = hardened.code
  routes = Graph.filled_by(code.size, (edit unchecked, address) => {
    op = code[address].op
    if op == :check { return }
    if op.flow.has_target { unchecked.add(code[address].value) }
    if op.flow is :continues | :branches { unchecked.add(address + 1) }
  })

  order = routes.postorder(List.filled_by(code.size, address => address))
  has_handler = code.any(instruction => instruction.op == :onfault)
  catches = find_catches(code, order)
  can_write = routes.ancestors(code.map(instruction => instruction.op == :write))
  can_halt = routes.ancestors(code.map(instruction => instruction.op == :halt))
  can_return = routes.ancestors(code.map(instruction => instruction.op == :ret))
  List.filled_by(code.size, address => {
    match catches[address] {
      :before_any_store => none
      :after_store => if has_handler { :caught_after_store } else { none }
      :unsure if can_write[address] => :escapes(:writes)
      :unsure if can_halt[address] => :escapes(:halts)
      :unsure if can_return[address] => :escapes(:returns)
      :unsure => :escapes(:loops)
    }
  })
}

// Every route from this address runs a check within so many steps, and doesn't escape before that,
// except by a store if it may.
pub spec fn meets_check(code: [Instruction], address: Int, steps: Int, may_store: Bool) -> Bool {
  decreases steps

  if steps <= 0 { return false }
  instruction = code.get(address) else return false
  op = instruction.op
  op == :check
    or (op is not :write | :halt | :ret
      and (op != :store or may_store)
      and (not op.flow.has_target or meets_check(code, instruction.value, steps - 1, may_store))
      and (op is :jmp | :call or meets_check(code, address + 1, steps - 1, may_store)))
}

// How soon a wrong jump is caught on its worst route, with the worst first.
type Catch = unsure | after_store | before_any_store

fn worse(one: Catch, other: Catch) -> Catch {
  if Int(one) < Int(other) { one } else { other }
}

spec fn is_caught_as(caught: Catch, code: [Instruction], address: Int, steps: Int) -> Bool {
  (caught == :unsure or meets_check(code, address, steps, may_store: true))
    and (caught != :before_any_store or meets_check(code, address, steps, may_store: false))
}

// An address only counts as caught once all that it leads to do. So `order` should have those
// first, but a wrong order could only make the list longer.
fn find_catches(code: [Instruction], order: [u32]) -> List<Catch> {
  claim result.size == code.size
  claim every address in 0..code.size { is_caught_as(result[address], code, address, code.size) }

  var catches = List.filled(code.size, Catch.unsure)
  for done in 0..code.size {
    invariant every other in 0..code.size { is_caught_as(catches[other], code, other, done) }

    prove every other in 0..code.size { is_caught_as(catches[other], code, other, done + 1) } by {
      more_steps_will_do(code, other, done, may_store: true)
      more_steps_will_do(code, other, done, may_store: false)
    }

    address = Int(order[done])
    Instruction { op, value, .. } = code[address]
    catches[address] = match op.flow {
      :continues if op == :check => :before_any_store
      :continues if op == :write => :unsure
      :continues if op == :store => worse(catches[address + 1], :after_store)
      :continues => catches[address + 1]
      :branches => worse(catches[address + 1], catches[value])
      :jumps | :calls => catches[value]
      :returns | :halts => :unsure
    }
  }

  catches
}

proof fn more_steps_will_do(code: [Instruction], address: Int, steps: Int, may_store: Bool) {
  decreases steps
  claim if meets_check(code, address, steps, may_store) {
    meets_check(code, address, steps + 1, may_store)
  }

  if steps > 0 and code.get(address) is some(instruction) {
    more_steps_will_do(code, instruction.value, steps - 1, may_store)
    more_steps_will_do(code, address + 1, steps - 1, may_store)
  }
}
