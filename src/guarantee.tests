import ./samples

// The claims cover only the calls that return, so this shows that they do.
test "generated programs pass their audit and run the same" (seed: Int, spare_bytes: u8) {
  code = samples.program(seed, max_size: 60)
  budget = 4 * code.count(instruction => instruction.op == :write) + spare_bytes
  expect runs_the_same(code, budget, samples.readings, 200)
  expect keeps_moving(code, budget, samples.readings, 200)
  expect checks_before_writing(code, budget, samples.readings, 200)
  expect carries_signatures(code, budget, samples.readings, 200)
}

test "a jump to any address of a generated program is listed or caught" (seed: Int, to: u8) {
  code = samples.program(seed)
  expect catches_unlisted_jump(code, 1000, samples.readings, Machine { address: to })
}
