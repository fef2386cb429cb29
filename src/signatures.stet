// Chooses what the signature register holds at each place in the program.
import ./blocks { Block }

// Each list has one value for each block.
pub data Values {
  signatures: List<u16>,  // the block's own
  arriving: List<u16>,    // what every route into the block has to bring
  returning: List<u16>,   // what every `ret` of the block's routine has to leave
}

// Hands out each nonzero value once. Zero is kept for the reset and for faults.
type Supply { used: Size = 0 }

// Every value goes with a different instruction of the hardened image, so an image that fits in
// code memory can't use them all up.
fn Supply.fresh(edit self) -> u16 {
  @used += 1
  scatter(u16(@used))
}

// Small neighboring numbers would often cancel each other out after a wrong jump.
fn scatter(number: u16) -> u16 {
  claim result *% 0x7787 == number by bits  // It can be undone, so no two numbers collide.

  number *% 0x9e37
}

pub fn assign(blocks: [Block]) -> Values {
  var supply = Supply {}
  signatures = List.filled_by(blocks.size, _ => supply.fresh())

  var by_routine = List.filled(blocks.size, u16(0))
  for block in blocks {
    routine = match block.exit {
      :returns => block.routine
      :calls => blocks[callee(block)].routine
      else => continue
    }

    if by_routine[routine] == 0 { by_routine[routine] = supply.fresh() }
  }

  returning = blocks.map(block => by_routine[block.routine])

  // A block with one route in takes what that route brings, and needs no adjustment.
  var arriving = copy signatures
  for index, block in blocks {
    if block.target is some(target) { arriving[target] = signatures[index] }
    if block.next is some(next) {
      arriving[next] = if block.exit == :calls {
        returning[callee(block)]
      } else {
        signatures[index]
      }
    }
  }

  // A merge gets a value of its own. Borrowing one route's signature would save an adjustment, but
  // the other routes could then stray into that route's block unnoticed. A reset or a fault clears
  // the register, so the blocks that they lead to have no choice.
  for index, block in blocks {
    if index == 0 or block.is_handler {
      arriving[index] = 0
    } else if block.is_merge() {
      arriving[index] = supply.fresh()
    }
  }

  Values { signatures, arriving, returning }
}

fn callee(block: Block) -> Size { block.target else panic("a call has a target") }
