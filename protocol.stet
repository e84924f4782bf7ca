// The link to the chip, and the terms that both of its ends use. CHIP.md is the data sheet.

pub module

pub const max_nodes = 64

pub type Node = Int where 0 <= it < max_nodes

// How far one amplifier is turned down from full volume, in dB.
pub type Notch = u8 where it <= 63

pub type Role = source | inner | output

// A kind's position is its code on the link.
pub table Kind | role: Role {
  playback     | :source
  line_in      | :source
  microphone   | :source
  mixer        | :inner
  selector     | :inner
  capture      | :output
  line_out     | :output
  earphone     | :output
}

// What a socket's contact measures when nothing touches it.
pub const open_circuit: u16 = 0xffff

// What's between a headset socket's contacts and the ground, in ohms.
pub data Resistance { earphone: u16, microphone: u16 }

// A program provides this for its own board. Commands have to reach the chip in the order that they
// were sent, or not at all, since an unmute that came late could undo a later mute.
pub port Link {
  exchange(command: u16) within 100ms -> answer(u32) | refused | lost
}
