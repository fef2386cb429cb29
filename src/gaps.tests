import ./assembler { assemble }
import ./excuses { changes_nothing }
import ./harden { harden }
import ./helpers { harden_tightly }
import ./lookalikes { lookalikes }
import ./machine { Machine }
import ./samples

// Pairs each instruction of the hardened program with what could follow a wrong jump to it.
fn gaps_in(source: Str, budget: Size) -> Text {
  hardened = harden(assemble(source), budget)
  var words = List<Text>()
  for address, gap in find_gaps(hardened) {
    word = match gap {
      none => "caught"
      some(:caught_after_store) => "stores"
      some(:escapes(escape)) => escape.name
    }

    words.push("{hardened.code[address].op.name}:{word}")
  }

  words.join(" ")
}

test "a check closes the gaps before it" {
  expect gaps_in("write r0, 0\nhalt", 4) == "xori:caught check:caught write:writes halt:halts"
  expect gaps_in("jmp 0", 0) == "xori:loops xori:loops jmp:loops"
  expect gaps_in("jmp 0", 4) == "xori:caught check:caught xori:caught jmp:caught"
  expect gaps_in("call f\nhalt\nf: ret", 0)
    == "xori:returns call:returns xori:halts halt:halts xori:returns xori:returns ret:returns"
  expect gaps_in("call f\nhalt\nf: ret", 8)
    == "xori:caught call:caught xori:caught check:caught halt:halts xori:caught check:caught xori:returns ret:returns"
}

test "a store is a gap only in a program with an onfault, even one that's never reached" {
  expect gaps_in("store r0, r1\nhalt", 4) == "xori:caught store:caught check:caught halt:halts"
  expect gaps_in("store r0, r1\nhalt\nend: onfault end\nhalt", 8)
    == "xori:stores store:stores check:caught halt:halts xori:caught onfault:caught check:caught halt:halts"
}

test "a store counts in a later block, and gives way to every other gap" {
  expect gaps_in("onfault 0\ncall f\nhalt\nf: store r0, r1\nret", 8)
    == "xori:stores onfault:stores call:stores xori:caught check:caught halt:halts xori:stores store:stores check:caught xori:returns ret:returns"
  expect gaps_in("onfault 0\nstore r0, r1\njmp 0", 0)
    == "xori:loops onfault:loops store:loops xori:loops jmp:loops"
}

// Runs the machine, and returns false if it writes, halts or keeps going with no fault.
fn is_noticed(take machine: Machine, hardened: Hardened, readings: [u16]) -> Bool {
  for _ in 0..hardened.code.size {
    match machine.step(hardened.code, readings) {
      :quiet => {}
      :wrote(_) => return false
      :handled(_) => return true
      :stopped(stop) => return stop.is_fault()
    }
  }

  false
}

test "every wrong jump that a simulation misses is on the list" (seed: Int, spare_checks: u8) {
  set_time_limit(120s)
  hardened = harden_tightly(samples.program(seed), spare_checks)
  gaps = find_gaps(hardened)
  alike = lookalikes(hardened)
  readings = List.filled_by(1000, at => samples.readings[at % samples.readings.size])

  // After each step of a legal run, this tries a jump to each address.
  var machine = Machine {}
  for _ in 0..60 {
    from = hardened.notes[machine.address].block
    event = machine.step(hardened.code, readings)
    if event is :stopped(_) { return }
    if event is :handled(_) { continue }  // A wrong start at a handler isn't a wrong jump.

    for to, note in hardened.notes {
      is_listed = gaps[to] is some(:escapes(_))
        or alike.any(
          group => group.from.has(from) and (group.to.has(:at(to)) or group.to.has(:via(to)))
        )
      if is_listed or note.block == from { continue }

      fits = machine.state.registers[hardened.register] == note.expected
      if fits and changes_nothing(hardened, machine.address, to) { continue }

      expect is_noticed(Machine { ..machine, address: to }, hardened, readings)
    }
  }
}
