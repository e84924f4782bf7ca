// A link to a simulated chip that keeps each write, and can be told to fail.

import soundroute/protocol { Link, Node, Resistance }
import soundroute/simulator { Part, Simulator }
import soundroute/station

// What the link loses once the history has this many writes.
pub type Outage = commands_after(Size) | writes_after(Size) | answers_after(Size)

pub shared type Recorder {
  pub chip: Simulator = station.chip(),

  // Each write, and the chip as it left it.
  pub commands: List<u16> = [],
  pub history: List<Simulator> = [],
  pub outage: Outage? = none,
}

pub Recorder is Link {
  fn exchange(edit self, command: u16) -> Link.exchange {
    (is_write, writes) = (command >= 0x8000, @history.size)
    is_lost = match @outage {
      some(:commands_after(count)) => writes == count
      some(:writes_after(count)) => writes == count and is_write
      some(:answers_after(count)) => writes > count
      none => false
    }

    if is_lost { return :lost }
    answer = @chip.run(command) else return :refused
    if is_write {
      @commands.push(command)
      @history.push(@chip)
      if @outage == :answers_after(writes) { return :lost }
    }

    :answer(answer)
  }
}

// A route's attenuation after each write, which is none while it's silent.
pub fn Recorder.volumes(self, source: Node, output: Node) -> List<Int?> {
  @history.map(chip => chip.signals(output).first_where(each => each.source == source)?.attenuation)
}

pub fn Recorder.forget(edit self) {
  @commands.clear()
  @history.clear()
}

// Returns the chip as the first write left it.
pub fn Recorder.forget_first(edit self) -> Simulator {
  _ = @commands.remove(0)
  @history.remove(0)
}

pub fn Recorder.start_over(edit self, take parts: List<Part>) { @chip = Simulator.new(parts) }
pub fn Recorder.suffer(edit self, outage: Outage?) { @outage = outage }
pub fn Recorder.plug(edit self, socket: Node, plug: Resistance) { @chip.plug(socket, plug) }
pub fn Recorder.reset(edit self) { @chip.reset() }
