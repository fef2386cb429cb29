// Splits a program into blocks, which are straight runs of code, and finds the routes between them.
import graph { UnionFind }
import ./isa { Flow, Instruction }

// Blocks are named by their positions in the list, which is in address order.
pub data Block {
  start: Size,
  end: Size,  // one past its last instruction
  exit: Flow,
  target: Size?,  // the block that its jump, branch or call names
  next: Size?,    // the block that it runs on into, or that its call returns to
  is_handler: Bool = false,
  routes_in: Size = 0,  // the reset is a route into the first block, and a fault into a handler
  routine: Size = 0,    // the first of the blocks that are joined to it without a call or a return
}

pub fn Block.is_merge(self) -> Bool { @routes_in > 1 }

// The program has a route that leads to no instruction.
pub type BadRoute = no_code | jumps_outside(Int) | runs_off_end

BadRoute is Shown {
  fn text(self) -> Text {
    match self {
      :no_code => "the image is empty"
      :jumps_outside(address) => "the instruction at address {address} leads outside the image"
      :runs_off_end => "the last instruction has to be jmp, ret or halt"
    }
  }
}

pub fn split(code: [Instruction]) -> List<Block> {
  starts = find_starts(code)
  var blocks = List<Block>()
  for index, start in starts {
    end = starts.get(index + 1) else code.size
    last = code[end - 1]
    exit = last.op.flow
    target = if exit.has_target {
      starts.partition_point(other => other < last.value)
    } else {
      none
    }

    next = if exit.reaches_next { index + 1 } else { none }
    blocks.push(Block { start, end, exit, target, next })
  }

  for instruction in code {
    if instruction.op == :onfault {
      blocks[starting_at(blocks, instruction.value)].is_handler = true
    }
  }

  count_routes(edit blocks)
  group_routines(edit blocks)
  blocks
}

// Returns the block that starts at this address.
fn starting_at(blocks: [Block], address: Size) -> Size {
  blocks.partition_point(block => block.start < address)
}

// Returns the address of each block, in order.
fn find_starts(code: [Instruction]) -> List<Size> {
  last = code.last() else fail BadRoute.no_code
  if last.op.flow.reaches_next { fail BadRoute.runs_off_end }

  var is_target = List.filled(code.size, false)
  for address, instruction in code {
    if instruction.op.operands != :address { continue }
    if instruction.value >= code.size { fail BadRoute.jumps_outside(address) }
    is_target[instruction.value] = true
  }

  var starts: List<Size> = [0]
  for address in 1..code.size {
    if is_target[address] or code[address - 1].op.flow != :continues { starts.push(address) }
  }

  starts
}

fn count_routes(edit blocks: [Block]) {
  blocks[0].routes_in = 1
  for index in 0..blocks.size {
    if blocks[index].is_handler { blocks[index].routes_in += 1 }
    if blocks[index].target is some(target) { blocks[target].routes_in += 1 }
    if blocks[index].next is some(next) { blocks[next].routes_in += 1 }
  }
}

// Subroutines that jump into each other count as one, since either's `ret` can serve both callers.
fn group_routines(edit blocks: [Block]) {
  var joined = UnionFind.new()
  for index, block in blocks {
    if block.next is some(next) { _ = joined.union(index, next) }
    if block.target is some(target) and block.exit != :calls { _ = joined.union(index, target) }
  }

  for index in 0..blocks.size { blocks[index].routine = joined.find(index) }
}
