// Identifies what's in a headset socket by its resistance.

import ../protocol { Resistance, open_circuit }

// A range of resistances, with both of its ends. It can't take in an open contact.
pub data Ohms { low: u16, high: u16 } where low <= high < open_circuit

pub data Headset {
  name: Text,
  earphone: Ohms,

  // A plug that has no microphone shorts that contact to the ground.
  microphone: Ohms? = none,

  // Added to every route into the earphone, in dB, so that all models sound about as loud.
  attenuation: u8 = 0,
}

pub type Plug = empty | unknown(Resistance) | headset(Headset)

const shorted = Ohms { low: 0, high: 100 }
const electret = Ohms { low: 1000, high: 5000 }

// A line input measures thousands of ohms, so a cable to other equipment is none of these.
pub const common_headsets: List<Headset> = [
  Headset {
    name: "earbuds",
    earphone: Ohms { low: 12, high: 23 },
    microphone: electret,
    attenuation: 18,
  },
  Headset {
    name: "office headset",
    earphone: Ohms { low: 24, high: 99 },
    microphone: electret,
    attenuation: 9,
  },
  Headset {
    name: "broadcast headset",
    earphone: Ohms { low: 100, high: 700 },
    microphone: Ohms { low: 150, high: 5000 },
  },
  Headset { name: "portable headphones", earphone: Ohms { low: 12, high: 99 }, attenuation: 18 },
  Headset { name: "studio headphones", earphone: Ohms { low: 100, high: 700 } },
]

fn Ohms.has(self, ohms: u16) -> Bool { @low <= ohms <= @high }

pub fn Headset.matches(self, resistance: Resistance) -> Bool {
  claim result
    == (@earphone.low <= resistance.earphone <= @earphone.high and match @microphone {
      some(ohms) => ohms.low <= resistance.microphone <= ohms.high
      none => resistance.microphone <= 100
    })

  @earphone.has(resistance.earphone) and (@microphone else shorted).has(resistance.microphone)
}

// If several models match, it picks the one that's played most quietly.
pub fn identify(headsets: [Headset], resistance: Resistance) -> Plug {
  claim (result is :headset(_)) == headsets.any(headset => headset.matches(resistance))
  claim (result is :empty) == (resistance.earphone == 0xffff and resistance.microphone == 0xffff)
  claim if result is :headset(found) {
    found.matches(resistance) and headsets.has(found) and every other in headsets {
      if other.matches(resistance) { other.attenuation <= found.attenuation }
    }
  }

  matching = headsets.filter(headset => headset.matches(resistance))
  if matching.max_by(headset => headset.attenuation) is some(found) { return :headset(found) }

  is_open = resistance.earphone == open_circuit and resistance.microphone == open_circuit
  if is_open { :empty } else { :unknown(resistance) }
}
