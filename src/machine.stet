// A simulator of the processor. It defines what each instruction means.
import ./isa { Instruction, Op }

pub const memory_words = 1024
pub const max_call_depth = 64

// A fault's handler is given its number. Zero is what a reset leaves, so it marks a stop that isn't
// a fault. An optional in its place made the simulator 5% slower.
pub table Stop    | message: Str                  | fault_number: u16 {
  halted          | "halted"                      | 0
  out_of_readings | "ran out of readings"         | 0
  out_of_steps    | "ran out of steps"            | 0
  check_tripped   | "a check tripped"             | 1
  outside_image   | "left the image"              | 2
  outside_memory  | "reached outside data memory" | 3
  stack_full      | "called too deep"             | 4
  stack_empty     | "returned with no caller"     | 5
}

pub fn Stop.is_fault(self) -> Bool { @fault_number != 0 }

pub data Write { device: u16, value: u16 }

// What one instruction shows to the outside world.
pub type Event = quiet | wrote(Write) | handled(Stop) | stopped(Stop)

// All that a program computes with. Code addresses are never in here, so code can be moved.
pub data State {
  registers: [u16; isa.register_count] = [0; isa.register_count],
  zero: Bool = false,
  carry: Bool = false,
  memory: [u16; memory_words] = [0; memory_words],
  readings_used: Size = 0,
}

// The defaults are the processor as it is after a reset.
pub data Machine {
  address: Size = 0,
  stack: List<Size> = [],
  handler: u16? = none,  // where a fault leads, if one is armed
  state: State = State {},
}

// Runs one instruction, and goes to the handler if it faults. If it stops the machine instead, the
// address stays where it was.
pub fn Machine.step(edit self, code: [Instruction], readings: [u16]) -> Event {
  // A handler is told which fault it was, whatever the machine held.
  claim (result is :handled(_)) == (old @handler is not none and fault_due(old self, code) != 0)
  claim if result is :handled(fault) {
    @state.registers[0] == fault_due(old self, code)
      and fault.fault_number == fault_due(old self, code)
  }

  // Nothing else takes r0 away from the program, or shows it a fault that never happened.
  claim if result is not :handled(_) and @state.registers[0] != old @state.registers[0] {
    code[old @address].names(0)
  }

  event = @attempt(code, readings)
  if event is :stopped(stop) and stop.is_fault() and @handler is some(handler) {
    @restart_at(handler)
    @state.registers[isa.fault_register] = stop.fault_number
    return :handled(stop)
  }

  event
}

// The number of the fault that the next step has, or zero if it has none.
spec fn fault_due(machine: Machine, code: [Instruction]) -> Int {
  Instruction { op, a, b, value } = code.get(machine.address) else return 2
  match op {
    :check if machine.state.registers[a] != value => 1
    :load | :store if machine.state.registers[b] >= 1024 => 3
    :call if machine.stack.size >= 64 => 4
    :ret if machine.stack.is_empty() => 5
    else => 0
  }
}

// This is a reset, except for where it starts and that it keeps data memory.
fn Machine.restart_at(edit self, address: Size) {
  @address = address
  @stack.clear()
  @handler = none
  @state.registers = [0; isa.register_count]
  @state.zero = false
  @state.carry = false
}

// Runs one instruction, as if every fault stopped the machine.
fn Machine.attempt(edit self, code: [Instruction], readings: [u16]) -> Event {
  instruction = code.get(@address) else return :stopped(:outside_image)
  match instruction.op.flow {
    :continues => {
      if instruction.op == :onfault { @handler = instruction.value }
      event = @state.execute(instruction, readings)
      if event is not :stopped(_) { @address += 1 }
      return event
    }
    :branches => {
      if @state.takes_branch(instruction.op) { @address = instruction.value } else { @address += 1 }
    }
    :jumps => @address = instruction.value
    :calls => {
      if @stack.size >= max_call_depth { return :stopped(:stack_full) }
      @stack.push(@address + 1)
      @address = instruction.value
    }
    :returns => @address = @stack.pop() else return :stopped(:stack_empty)
    :halts => return :stopped(:halted)
  }

  :quiet
}

fn State.takes_branch(self, op: Op) -> Bool {
  match op {
    :jz => @zero
    :jnz => not @zero
    :jc => @carry
    :jnc => not @carry
    else => panic("only these four branch")
  }
}

// Does an instruction's work on the registers, flags, memory and devices.
fn State.execute(edit self, instruction: Instruction, readings: [u16]) -> Event {
  Instruction { op, a, b, value } = instruction
  left = @registers[a]
  right = if op.operands.has_b { @registers[b] } else { value }
  match op {
    :set | :mov => @registers[a] = right
    :xori => @registers[a] = left ^ right
    :load => @registers[a] = @memory.get(right) else return :stopped(:outside_memory)
    :store => {
      if right >= memory_words { return :stopped(:outside_memory) }
      @memory[right] = left
    }
    :read => {
      @registers[a] = readings.get(@readings_used) else return :stopped(:out_of_readings)
      @readings_used += 1
    }
    :write => return :wrote(Write { device: value, value: left })
    :check => if left != value { return :stopped(:check_tripped) }
    :add | :addi => @registers[a] = @set_flags(left +% right, left +% right < left)
    :sub => @registers[a] = @set_flags(left -% right, left < right)
    :cmp | :cmpi => _ = @set_flags(left -% right, left < right)
    :andr => @registers[a] = @set_flags(left & right, false)
    :orr => @registers[a] = @set_flags(left | right, false)
    :shr => @registers[a] = @set_flags(left >> 1, (left & 1) == 1)
    :jmp | :jz | :jnz | :jc | :jnc | :call | :ret | :halt | :onfault => {}
  }

  :quiet
}

fn State.set_flags(edit self, answer: u16, carry: Bool) -> u16 {
  @zero = answer == 0
  @carry = carry
  answer
}

// A wrong jump: the first time that the instruction at `from` has run without a fault, the next is
// the one at `to`.
pub data Stray { from: u16, to: u16 }

pub data HandledFault { fault: Stop, address: Size, handler: Size }

pub data Ending { stop: Stop, address: Size, has_strayed: Bool }

// Runs a program from a reset.
pub fn run<E>(
  code: [Instruction],
  readings: [u16],
  max_steps: Size,
  stray: Stray?,
  on_write: fn(Write) fails E,
  on_handled: fn(HandledFault) fails E,
) -> Ending {
  var machine = Machine {}, has_strayed = false
  for _ in 0..max_steps {
    address = machine.address
    match machine.step(code, readings) {
      :quiet => {}
      :wrote(write) => on_write(write)
      :handled(fault) => {
        on_handled(HandledFault { fault, address, handler: machine.address })
        continue
      }
      :stopped(stop) => return Ending { stop, address, has_strayed }
    }

    if stray is some(jump) and jump.from == address and not has_strayed {
      machine.address = jump.to
      has_strayed = true
    }
  }

  Ending { stop: :out_of_steps, address: machine.address, has_strayed }
}
