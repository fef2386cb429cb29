import ./assembler { assemble }
import ./harden { harden }

test "calls, returns and a branch's ways have lookalikes" {
  expect lookalikes(harden(assemble("jz 3\njc 3\njmp 0\nhalt"), 0)) == [
    Lookalike { likeness: :own_route(false), from: [0], to: [:at(2), :via(9)] },
    Lookalike { likeness: :own_route(false), from: [1], to: [:at(4), :via(11)] },
  ]

  expect lookalikes(harden(assemble("call 0\nhalt"), 0)).is_empty()
  expect lookalikes(harden(assemble("call f\nhalt\nf: ret"), 0)) == [
    Lookalike { likeness: :same_callee, from: [0], to: [:at(4)] },
    Lookalike { likeness: :same_return, from: [2], to: [:at(2)] },
  ]

  expect lookalikes(harden(assemble("call f\ncall f\nhalt\nf: ret"), 0)) == [
    Lookalike { likeness: :same_callee, from: [0, 1], to: [:at(2), :at(5), :at(8)] },
    Lookalike { likeness: :same_return, from: [3], to: [:at(3), :at(6)] },
  ]
}
