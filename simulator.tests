// Two converters, a selector between them, and a headset socket. The commands are written in octal,
// where a node and an argument take two digits each.
fn small_chip() -> Simulator {
  var chip = Simulator.new([
    Part { kind: :playback, range: 20 },
    Part { kind: :playback },
    Part { kind: :selector, inputs: [1, 0] },
    Part { kind: :earphone, inputs: [2], range: 40 },
  ])
  expect chip.run(0) == 0x5c04
  chip
}

test "the chip describes its nodes and wires" {
  var chip = small_chip()
  expect chip.run(0o01_03_00) == 0x2807
  expect chip.run(0o02_02_00) == 0b11 and chip.run(0o02_02_01) == 0
  expect chip.run(0o03_02_00) == 0b01
}

test "a path plays once it's unmuted and powered, and its amplifiers add up" {
  var chip = small_chip()
  for command in [u16(0o13_00_01), 0o13_02_01, 0o13_03_01, 0o14_00_05, 0o14_03_07] {
    _ = chip.run(command)
  }

  expect chip.signals(3).is_empty()
  _ = chip.run(0o11_03_02)
  expect chip.signals(3) == [Signal { source: 0, attenuation: 12 }]
  expect chip.run(0o04_03_00) == 0x107
}

test "a node is audible only while it has an unmuted path to an output" {
  var chip = small_chip()
  expect not chip.is_audible(2) and not chip.is_audible(3)
  _ = chip.run(0o11_03_02)
  expect chip.is_audible(0) and chip.is_audible(2) and chip.is_audible(3)
  expect not chip.is_audible(1)
}

test "a plug is reported until it has been measured" {
  var chip = small_chip()
  chip.plug(3, Resistance { earphone: 32, microphone: 0x800 })
  expect chip.run(0o05_00_00) == 0b1000
  expect chip.run(0o06_03_00) == 0x0800_0020
  expect chip.run(0o05_00_00) == 0
}

test "a reset mutes the chip, which refuses commands until a hello" {
  var chip = small_chip()
  _ = chip.run(0o11_03_02)
  chip.reset()
  expect chip.signals(3).is_empty()
  expect chip.run(0o11_03_02) is none
  expect chip.run(0) == 0x5c04 and chip.run(0o11_03_02) == 0
}
