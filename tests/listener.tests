// A link to a simulated chip that listens after every command.

import soundroute/protocol { Link, Node }
import soundroute/simulator { Part, Simulator }
import soundroute/station

// A source, an output that it reaches, and its attenuation there.
pub type Heard = (Node, Node, Int)

pub shared type Listener {
  pub chip: Simulator = station.chip(),

  // What has played after every command since `listen` was called.
  pub unbroken: List<Heard> = [],
  pub writes: Int = 0,
}

pub Listener is Link {
  fn exchange(edit self, command: u16) -> Link.exchange {
    answer = @chip.run(command) else return :refused
    if command >= 0x8000 { @writes += 1 }
    now = @sound()
    @unbroken.retain(heard => now.has(heard))
    :answer(answer)
  }
}

pub fn Listener.start_over(edit self, take parts: List<Part>) { @chip = Simulator.new(parts) }

pub fn Listener.listen(edit self) { @unbroken = @sound() }

pub fn Listener.sound(self) -> List<Heard> {
  var sound = List<Heard>()
  for node, part in @chip.parts {
    if part.kind.role is not :output { continue }
    for signal in @chip.signals(node) { sound.push((signal.source, node, signal.attenuation)) }
  }

  sound
}

// Just these routes play, none has had a break, and just this many nodes have power.
pub fn Listener.plays_on(self, sound: [Heard], powered: Size) -> Bool {
  @sound() == sound and @unbroken == sound and @chip.powered_count() == powered
}

// A node has power just if it has an unmuted path to an output.
pub fn Listener.powers_only_what_plays(edit self) -> Bool {
  var used: u64 = 0
  for node, part in reverse copy @chip.parts {
    feeds = @ask(3, node, 0) | (@ask(3, node, 1) << 32)
    is_used = (used >> node) & 1 == 1 or (part.kind.role is :output and feeds != 0)
    if is_used { used |= feeds }
    if is_used != (@ask(4, node, 0) >= 256) { return false }
  }

  true
}

fn Listener.ask(edit self, verb: Int, node: Node, half: Int) -> u64 {
  u64(@chip.run(u16(4096 * verb + 64 * node + half)) else panic("the chip was greeted"))
}
