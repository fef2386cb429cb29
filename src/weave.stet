// Writes the hardened code. Each block becomes:
//
//   xori    the update, from the value that arrives to the block's signature
//   ...     its own instructions, with a check before any that were chosen for one
//   xori    an adjustment, if it leaves for a merge or returns
//
// A branch can't adjust for both of its ways at once. So one that names a merge is sent through a
// detour after the last block, which adjusts and then jumps there.
import ./blocks { Block }
import ./isa { Instruction, Register }
import ./signatures { Values }

pub type Role = original | update | adjustment | detour_jump | check

// How far a legal path has come in the block that holds its next original instruction.
pub type Stage =
  | entering  // the block's update has yet to run
  | signed    // it has run
  | checked   // and so has one of the block's checks

// What's known about one address of the hardened code, just before its instruction runs.
pub data Note {
  role: Role,
  block: Size,  // the block that holds it. An adjustment or a detour is in the one that it leaves
  origin: Size,  // the address of the next original instruction that will run
  expected: u16,  // what the signature register holds on any legal path
  returning: u16,  // what it will hold when this routine returns
  stage: Stage,
}

// The addresses of a block's update and of its last original instruction.
pub data Extent { top: Size, last: Size }

pub data Hardened {
  code: List<Instruction>,
  notes: List<Note>,  // one for each instruction
  register: Register,
  signatures: List<u16>,  // one for each block
  extents: List<Extent>,  // one for each block
  block_of: List<Size>,   // the block of each original instruction
}

// The address of each handler, once and in order.
pub fn Hardened.handlers(self) -> List<u16> {
  arming = @code.filter(instruction => instruction.op == :onfault)
  Set.of(arming.map(instruction => instruction.value)).keys().sorted()
}

// The block whose own instructions run next from this address. That's the note's own block, except
// on a detour, or at an adjustment that comes after a block's last instruction.
pub fn Hardened.block_reached(self, address: Size) -> Size { @block_of[@notes[address].origin] }

// The number of instructions that `weave` writes, apart from checks. It goes by the same rule as
// the weaver, which adjusts before each `ret` and on each route into a merge.
pub fn size_without_checks(blocks: [Block]) -> Int {
  blocks.sum(block => {
    var added = 1
    if block.exit == :returns { added += 1 }
    if block.next is some(next) and blocks[next].is_merge() { added += 1 }
    if block.target is some(target) and blocks[target].is_merge() {
      added += if block.exit == :branches { 2 } else { 1 }
    }

    block.end - block.start + added
  })
}

type Weaver {
  blocks: [Block],
  block_of: List<Size>,
  register: Register,
  values: Values,
  code: List<Instruction> = [],
  notes: List<Note> = [],
  extents: List<Extent> = [],
  links: List<Link> = [],

  // These say where the next instruction stands, and go into its note.
  block: Size = 0,
  origin: Size = 0,
  expected: u16 = 0,
  stage: Stage = :entering,
}

// The instruction at `address` is to name the start of the block `target`, once that's known.
data Link { address: Size, target: Size }

// `has_check` says, for each original instruction, whether a check goes before it. The result has
// to fit in code memory.
pub fn weave(
  code: [Instruction],
  blocks: [Block],
  register: Register,
  has_check: [Bool],
) -> Hardened {
  var block_of = List<Size>()
  for index, block in blocks { block_of.grow_to(block.end, index) }

  var weaver = Weaver { blocks, block_of, register, values: signatures.assign(blocks) }
  for index in 0..blocks.size { weaver.add_block(index, code, has_check) }
  for link in replace(edit weaver.links, []) { weaver.resolve(link) }

  Hardened {
    code: take weaver.code,
    notes: take weaver.notes,
    register,
    signatures: take weaver.values.signatures,
    extents: take weaver.extents,
    block_of: take weaver.block_of,
  }
}

fn Weaver.add_block(edit self, index: Size, code: [Instruction], has_check: [Bool]) {
  block = @blocks[index]
  signature = @values.signatures[index]
  top = @code.size
  @block = index
  @origin = block.start
  @expected = @values.arriving[index]
  @change_to(signature, :update)
  @stage = :signed
  for address in block.start..block.end {
    if has_check[address] {
      @add(Instruction { op: :check, a: @register, value: signature }, :check)
      @stage = :checked
    }

    if address == block.end - 1 { @adjust_before_exit(block) }
    @add_original(code[address])
    @origin = address + 1
  }

  @extents.push(Extent { top, last: @code.size - 1 })
  @stage = :entering
  if block.exit == :calls and block.target is some(callee) { @expected = @values.returning[callee] }

  if block.next is some(next) { @adjust_if_merge(next) }
}

fn Weaver.adjust_before_exit(edit self, block: Block) {
  if block.exit == :returns { @change_to(@values.returning[@block], :adjustment) }
  if block.exit is :jumps | :calls and block.target is some(target) { @adjust_if_merge(target) }
}

fn Weaver.add_original(edit self, instruction: Instruction) {
  if instruction.op.operands == :address {
    @links.push(Link { address: @code.size, target: @block_of[instruction.value] })
  }

  @add(instruction, :original)
}

fn Weaver.resolve(edit self, link: Link) {
  if @code[link.address].op.flow == :branches and @blocks[link.target].is_merge() {
    @add_detour(link)
  } else {
    @code[link.address].value = u16(@extents[link.target].top)
  }
}

fn Weaver.add_detour(edit self, branch: Link) {
  @code[branch.address].value = u16(@code.size)
  @block = @notes[branch.address].block
  @origin = @blocks[branch.target].start
  @expected = @notes[branch.address].expected
  @change_to(@values.arriving[branch.target], :adjustment)
  @add(Instruction { op: :jmp, value: u16(@extents[branch.target].top) }, :detour_jump)
}

// Any other block takes the value that its one route brings.
fn Weaver.adjust_if_merge(edit self, target: Size) {
  if @blocks[target].is_merge() { @change_to(@values.arriving[target], :adjustment) }
}

// The register is only ever changed by xor and never set, so once it's wrong it stays wrong.
fn Weaver.change_to(edit self, wanted: u16, role: Role) {
  @add(Instruction { op: :xori, a: @register, value: @expected ^ wanted }, role)
  @expected = wanted
}

fn Weaver.add(edit self, instruction: Instruction, role: Role) {
  @code.push(instruction)
  returning = @values.returning[@block]
  @notes.push(Note {
    role,
    block: @block,
    origin: @origin,
    expected: @expected,
    returning,
    stage: @stage,
  })
}
