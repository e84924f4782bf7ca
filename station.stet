// A sample model of the chip, as a call screeners' desk has it, for demos and tests.

pub module

import ./protocol { Node, Resistance }
import ./simulator { Part, Simulator }

pub const caller: Node = 0
pub const program: Node = 1
pub const desk_microphone: Node = 2
pub const microphone_a: Node = 3
pub const microphone_b: Node = 4
pub const studio: Node = 13
pub const to_caller: Node = 14
pub const speaker: Node = 15
pub const earphone_a: Node = 16
pub const earphone_b: Node = 17

// Things to plug in.
pub const earbuds: Resistance = Resistance { earphone: 16, microphone: 2200 }
pub const office_headset: Resistance = Resistance { earphone: 32, microphone: 2200 }
pub const studio_headphones: Resistance = Resistance { earphone: 250, microphone: 0 }
pub const line_cable: Resistance = Resistance { earphone: 10_000, microphone: 0 }

// It has two mixers for five outputs, so routes compete for them.
pub fn chip() -> Simulator {
  Simulator.new([
    Part { kind: :playback, range: 24 },
    Part { kind: :playback, range: 24 },
    Part { kind: :line_in, range: 12 },
    Part { kind: :microphone, range: 12, socket: earphone_a },
    Part { kind: :microphone, range: 12, socket: earphone_b },

    // Node 5 picks a microphone, and 6 and 7 are the mixers.
    Part { kind: :selector, inputs: [desk_microphone, microphone_a, microphone_b] },
    Part { kind: :mixer, inputs: [caller, program, 5], range: 12 },
    Part { kind: :mixer, inputs: [caller, program], range: 12 },

    // Nodes 8 to 12 each pick what one output gets.
    Part { kind: :selector, inputs: [program, 6, 7] },
    Part { kind: :selector, inputs: [program, 5, 6] },
    Part { kind: :selector, inputs: [caller, program, 7] },
    Part { kind: :selector, inputs: [caller, program, 6] },
    Part { kind: :selector, inputs: [caller, program, 6, 7] },

    Part { kind: :line_out, inputs: [8], range: 12 },
    Part { kind: :capture, inputs: [9], range: 12 },
    Part { kind: :line_out, inputs: [10], range: 48 },
    Part { kind: :earphone, inputs: [11], range: 48 },
    Part { kind: :earphone, inputs: [12], range: 48 },
  ])
}
