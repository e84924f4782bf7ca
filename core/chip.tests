import random
import ../protocol { Link }
import ../simulator { Signal, Simulator }
import ./samples { mixer, output, random_parts, selector, source }

fn small_chip() -> Simulator {
  Simulator.new([source(20), source(), selector([0, 1]), mixer([0, 2]), output(3, 40)])
}

test "each kind of write does to the chip what it does to the record" with Link = small_chip() {
  var chip = Chip.open()
  writes: List<Write> = [
    :select(2, 1),
    :power_on(0),
    :power_on(4),
    :power_off(0),
    :attenuate(4, 33),
    :unmute(3, 0),
    :unmute(3, 2),
    :unmute(4, 3),
    :mute(3, 0),
  ]

  for write in writes {
    chip.write(write)
    expect chip.registers == Chip.open().registers
  }

  expect Link.signals(4) == [Signal { source: 1, attenuation: 33, is_powered: false }]
}

test "a write that fails leaves the record out of step until it's read back"
    with Link = small_chip() {
  var chip = Chip.open()
  chip.write(:select(2, 1))
  Link.reset()
  expect chip.write(:unmute(3, 2)) fails :was_reset
  expect not chip.is_in_step

  chip.read_back()
  expect chip.is_in_step and chip.registers.feeds[2] == only(0)
}

test "settings that the chip can't have are refused" with Link = small_chip() {
  var chip = Chip.open()
  (answers, node): (List<u32>, Node) = each(
    ([0x5c05, 21], 0),                      // The amplifier is beyond its range.
    ([0x5c05, 0, 0, 0b11, 0], 2),           // The selector is on two inputs.
    ([0x5c05, 0, 0, 0b01, 0, 0b10, 0], 3),  // The mixer hears a node that has no wire to it.
  )

  for answer in answers { Link.exchange.answer_next(:answer(answer)) }
  expect chip.read_back() fails ChipError.bad_node(named) and named == node
}

test "a chip whose number of nodes has changed is refused" with Link = small_chip() {
  var chip = Chip.open()
  Link.exchange.answer_next(:answer(0x5c06))
  expect chip.read_back() fails ChipError.wrong_chip
}

test "any settings of the largest chip are read back exactly" (seed: u64) {
  var rng = random.new(seed), left = Registers {}
  parts = random_parts(edit rng, 12, 40, 12, 63)

  // The unmutes go last, so that nothing clicks.
  var writes = List<Write>(), unmutes = List<Write>()
  for node, part in parts {
    writes.push(:attenuate(node, u8(rng.below(Int(part.range) + 1))))
    if rng.below(2) == 0 { writes.push(:power_on(node)) }
    if part.kind is :selector {
      writes.push(:select(node, try rng.choice(part.inputs)))
      continue
    }

    for input in part.inputs {
      if rng.below(2) == 0 { unmutes.push(:unmute(node, input)) }
    }
  }

  with Link = Simulator.new(parts) {
    _ = greet()
    for write in writes + unmutes {
      _ = send(encode(write))
      left.apply(write)
    }

    expect Chip.open().registers == left
  }
}
