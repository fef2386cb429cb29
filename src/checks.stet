// Decides where checks go, when there may not be room for all of them.
import graph { Graph }
import ./blocks { Block }
import ./isa { Instruction }

// Why an instruction deserves a check before it, with the most urgent first.
type Reason = first_write | later_write | ends_routine | closes_loop | ends_block

data Site { address: Size, reason: Reason }

pub data Wishlist {
  addresses: List<Size>,  // the instructions that deserve a check, with the most urgent first
  required: Size,         // how many of those are the first device write in a block
}

pub fn wishlist(code: [Instruction], blocks: [Block]) -> Wishlist {
  writes =
    blocks.map(block => code[block.start..block.end].any(instruction => instruction.op == :write))
  loops = routes_without_writes(blocks, writes).strongly_connected_components()
  var sites = List<Site>()
  for index, block in blocks {
    var reason = Reason.first_write
    for address in block.start..block.end {
      if code[address].op != :write { continue }
      sites.push(Site { address, reason })
      reason = :later_write
    }

    // A check goes as late in its block as it can, to catch jumps into the block's middle too.
    address = block.end - 1
    if block.exit is :halts | :returns {
      sites.push(Site { address, reason: :ends_routine })
    } else if not writes[index] {
      // Every loop has a jump backward. One that passes a device write has a check already.
      closes_loop = block.target is some(target)
        and target <= index
        and loops.root_of(target) == loops.root_of(index)
      sites.push(Site { address, reason: if closes_loop { :closes_loop } else { :ends_block } })
    }
  }

  sites.sort_by_int(site => Int(site.reason))
  Wishlist {
    addresses: sites.map(site => site.address),
    required: sites.count(site => site.reason == :first_write),
  }
}

fn routes_without_writes(blocks: [Block], writes: [Bool]) -> Graph {
  Graph.filled_by(blocks.size, (edit routes, index) => {
    if writes[index] { return }
    if blocks[index].target is some(target) { routes.add(target) }
    if blocks[index].next is some(next) { routes.add(next) }
  })
}
