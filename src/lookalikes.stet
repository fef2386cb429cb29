// Finds the wrong jumps between blocks that leave the signature right, so that no check can see
// them.
import ./weave { Extent, Hardened }

pub type Likeness = same_callee | same_return | own_route(can_skip_write: Bool) | same_zero

Likeness is Shown {
  fn text(self) -> Text {
    match self {
      :same_callee => "the signature fits each way into this routine"
      :same_return => "the signature fits each place that this routine returns to"
      :own_route(can_skip_write) => {
        ending = if can_skip_write { ", which can skip a device write" } else { "" }
        "the signature fits this route even at the wrong time{ending}"
      }
      :same_zero => "the signature fits each place that a reset or a fault leads to"
    }
  }
}

// The address that a wrong jump goes to.
pub type Landing =
  | at(Size)   // a place in the block that holds it
  | via(Size)  // the adjustment that begins a branch's way to another block

// The signature that any of these blocks leaves is right at each of these landings.
pub data Lookalike { likeness: Likeness, from: List<Size>, to: List<Landing> }

pub fn lookalikes(hardened: Hardened) -> List<Lookalike> {
  uses = uses_by_value(hardened)
  routine_lookalikes(hardened, uses) + mistimed_routes(hardened) + zero_lookalikes(hardened, uses)
}

// Where one value of the signature register comes from, and where it's right. Each list is in
// ascending order.
data Uses {
  left_by: List<Size> = [],       // the blocks whose update or adjustment leaves it
  entrances: List<Size> = [],     // the updates that take it, and each `jmp` or `call` on the way
  return_sites: List<Size> = [],  // the places that a `ret` brings it to
  is_passed_by_call: Bool = false,
}

// Covers zero and each value that a `call` passes or gets back, if some block leaves it. They're in
// the order that the code first leaves them, which the routines' lines follow.
fn uses_by_value(hardened: Hardened) -> Map<u16, Uses> {
  Hardened { code, notes, .. } = hardened
  var wanted = Set.of([u16(0)])
  for address, instruction in code {
    if instruction.op == :call {
      wanted.extend([notes[address].expected, notes[address + 1].expected])
    }
  }

  var by_value = Map<u16, Uses>()
  for address, note in notes {
    if note.role is not :update | :adjustment { continue }
    left = note.expected ^ code[address].value
    if wanted.has(left) {
      by_value.get_or_insert(left, Uses {}).left_by.push(note.block)
    }
  }

  // The detours come after the last block, so a block can be out of order, or be there twice.
  for _, edit uses in by_value {
    uses.left_by.sort()
    uses.left_by.dedup()
  }

  for address, note in notes {
    edit uses = by_value.get(note.expected) else continue
    op = code[address].op
    if note.role == :update or op is :call | :jmp { uses.entrances.push(address) }
    if op == :call { uses.is_passed_by_call = true }
    if address > 0 and code[address - 1].op == :call { uses.return_sites.push(address) }
  }

  by_value
}

// A call or a return changes the stack, so a jump can't stand in for one, and every place where
// their values are right is a wrong one to land.
fn routine_lookalikes(hardened: Hardened, by_value: Map<u16, Uses>) -> List<Lookalike> {
  var found = List<Lookalike>()
  for _, uses in by_value {
    if uses.is_passed_by_call { found.append(to_entrances(hardened, :same_callee, uses)) }
    if uses.return_sites.is_empty() { continue }
    to = uses.return_sites.map(address => Landing.at(address))
    found.push(Lookalike { likeness: :same_return, from: uses.left_by, to })
  }

  found
}

// Zero is right at the first block and at every handler, so a block that adjusts to zero for one of
// them can stray to another. With only the first block, it's a merge like any other.
fn zero_lookalikes(hardened: Hardened, by_value: Map<u16, Uses>) -> List<Lookalike> {
  if hardened.handlers().all(address => address == 0) { return [] }

  zero = by_value.get(0) else return []
  to_entrances(hardened, :same_zero, zero)
}

// The jumps from the blocks that leave a value to its entrances, as one lookalike if there are any.
fn to_entrances(hardened: Hardened, likeness: Likeness, uses: Uses) -> List<Lookalike> {
  // If just one block leaves the value, a jump to its own `call` or `jmp` isn't between blocks.
  places = uses.entrances.filter(address => uses.left_by != [hardened.notes[address].block])
  if places.is_empty() { return [] }
  [Lookalike { likeness, from: uses.left_by, to: places.map(address => Landing.at(address)) }]
}

// A block's own signature is right at the start of its routes from the moment that its update has
// run, so a jump there can skip the rest of the block, or take the other way of its branch.
fn mistimed_routes(hardened: Hardened) -> List<Lookalike> {
  var found = List<Lookalike>()
  for block, extent in hardened.extents {
    starts = route_starts(hardened, extent).filter(start => hardened.block_reached(start) != block)
    if starts.is_empty() { continue }

    to = starts.map(start => route_landing(hardened, start))
    writes = hardened.code[extent.top..=extent.last].any(instruction => instruction.op == :write)
    found.push(Lookalike { likeness: :own_route(writes), from: [block], to })
  }

  found
}

// The addresses, in ascending order, that a block's routes bring its own signature to, and where
// arriving at the wrong time could change what the program does.
//
// A block with one way out adjusts last if that leads to a merge. A jump to the adjustment is
// within the block, and after it there's nothing left to skip but a `jmp`.
fn route_starts(hardened: Hardened, extent: Extent) -> List<Size> {
  Extent { top, last } = extent
  exit = hardened.code[last]
  next = last + 1
  match exit.op.flow {
    :branches => [min(next, exit.value), max(next, exit.value)]
    :continues => if is_adjustment(hardened, next) { [] } else { [next] }
    :jumps => {
      // Skipping a lone `jmp` changes nothing.
      is_lone = hardened.notes[top].origin == hardened.notes[last].origin
      if is_lone or is_adjustment(hardened, last - 1) { [] } else { [exit.value] }
    }
    :calls | :returns => []  // Their routine's lines give these.
    :halts => []
  }
}

fn route_landing(hardened: Hardened, start: Size) -> Landing {
  if is_adjustment(hardened, start) { :via(start) } else { :at(start) }
}

fn is_adjustment(hardened: Hardened, address: Size) -> Bool {
  hardened.notes[address].role == :adjustment
}
