// Finds the wrong jumps that could go unnoticed in hardened code. There are two kinds: those that
// leave the signature wrong but do something before any check sees it, and those that leave it
// right.
import graph { Graph }
import ./weave { Hardened }

// What can happen before a check, with the worst first. A return counts because a wrong jump can
// leave any address on top of the stack, so nothing is known about where it leads.
pub table Escape | description: Str {
  writes         | "write to a device"
  halts          | "halt"
  returns        | "return"
  loops          | "loop forever"
}

// Says for each address what could follow a wrong jump to it. None means that every route from
// there meets a check first, and that check trips, since updates never put a wrong signature right.
pub fn escapes(hardened: Hardened) -> List<Escape?> {
  code = hardened.code
  routes = Graph.filled_by(code.size, (edit unchecked, address) => {
    op = code[address].op
    if op == :check { return }
    if op.flow.has_target { unchecked.add(code[address].value) }
    if op.flow is :continues | :branches { unchecked.add(address + 1) }
  })

  components = routes.strongly_connected_components()

  var found: List<Escape?> = List.filled(code.size, none)
  for escape in Escape.all {
    is_goal = List.filled_by(code.size, address => match escape {
      :writes => code[address].op == :write
      :halts => code[address].op == :halt
      :returns => code[address].op == :ret
      :loops => routes.is_on_cycle(components, address)
    })

    for address, can_reach in routes.ancestors(is_goal) {
      if can_reach and found[address] is none { found[address] = escape }
    }
  }

  found
}

pub table Likeness | description: Str {
  same_callee      | "the signature fits each call of this routine"
  same_return      | "the signature fits each place that this routine returns to"
}

// The signature that any of these blocks leaves is right at each of these addresses.
pub data Lookalike { likeness: Likeness, from: List<Size>, to: List<Size> }

// Only adjustments make different blocks leave the same value. That value is right at the merge,
// and at jumps straight to it, which are both the legal route. What's left is calls and returns.
pub fn lookalikes(hardened: Hardened) -> List<Lookalike> {
  var sources = Map<u16, Set<Size>>()
  var calls = Map<u16, List<Size>>()
  var returns = Map<u16, List<Size>>()
  for address, note in hardened.notes {
    instruction = hardened.code[address]
    if note.role == :adjustment {
      sources.get_or_insert(note.expected ^ instruction.value, Set()).add(note.block)
    } else if instruction.op == :call {
      calls.get_or_insert(note.expected, []).push(address)
      returns.get_or_insert(hardened.notes[address + 1].expected, []).push(address + 1)
    }
  }

  var found = List<Lookalike>()
  for value, blocks in sources {
    from = blocks.keys().sorted()
    if calls.get(value) is some(to) and from.size > 1 {
      found.push(Lookalike { likeness: :same_callee, from, to })
    }

    if returns.get(value) is some(to) and to.size > 1 {
      found.push(Lookalike { likeness: :same_return, from, to })
    }
  }

  found
}
