import ./assembler { assemble }
import ./harden { harden }

test "calls, returns and a branch's ways have lookalikes" {
  expect lookalikes(harden(assemble("jz 3\njc 3\njmp 0\nhalt"), 0)) == [
    Lookalike { likeness: :own_route, from: [0], to: [2, 9] },
    Lookalike { likeness: :own_route, from: [1], to: [4, 11] },
  ]

  expect lookalikes(harden(assemble("call 0\nhalt"), 0)).is_empty()
  expect lookalikes(harden(assemble("call f\nhalt\nf: ret"), 0)) == [
    Lookalike { likeness: :same_callee, from: [0], to: [4] },
    Lookalike { likeness: :same_return, from: [2], to: [2] },
  ]

  expect lookalikes(harden(assemble("call f\ncall f\nhalt\nf: ret"), 0)) == [
    Lookalike { likeness: :same_callee, from: [0, 1], to: [2, 5, 8] },
    Lookalike { likeness: :same_return, from: [3], to: [3, 6] },
  ]
}
