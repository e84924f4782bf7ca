// The link that the tests use to watch a simulated chip. It keeps each write, and can be told to
// fail.

import soundroute/protocol { Link, Node, Resistance }
import soundroute/simulator { Part, Simulator }
import soundroute/station
import ./probes { Heard, Sound, heard_on, sound_of, volume_of }

pub type Trouble =
  | lost_commands
  | lost_writes

  // The chip still carries out the commands whose answers are lost.
  | lost_answers
  | lost_write_answers

  // This happens once, where the others go on until the link is mended.
  | reset

// The trouble begins once this many more writes have arrived, and this many commands have been
// sent.
pub data Fault { trouble: Trouble, after_writes: Size, after_commands: Size }

pub fn Fault.new(trouble: Trouble, after_writes: Size = 0, after_commands: Size = 0) -> Fault {
  Fault { trouble, after_writes, after_commands }
}

// A plug that goes in once this many more commands have been sent.
pub data Swap { after_commands: Size, socket: Node, plug: Resistance }

// What's in each socket that has had a plug.
pub type Plugs = Map<Node, Resistance>

pub shared type Recorder {
  pub chip: Simulator = station.chip(),
  pub plugs: Plugs = Map(),

  // The chip as it was when the record was last forgotten, each write since, and the chip as each
  // left it. A write that's sent again because its answer was lost is only recorded once.
  pub start: Simulator = station.chip(),
  pub writes: List<u16> = [],
  pub history: List<Simulator> = [],

  // How many commands have been sent since then, with the questions and those that were lost.
  pub commands: Int = 0,

  pub fault: Fault? = none,
  pub swap: Swap? = none,
  pub has_lost_answer: Bool = false,
}

pub Recorder is Link {
  fn exchange(edit self, command: u16) -> Link.exchange {
    @commands += 1
    @swap_if_due()
    is_write = command >= 0x8000
    trouble = @next_trouble()
    if trouble == :lost_commands or (trouble == :lost_writes and is_write) { return :lost }
    if trouble == :reset {
      @chip.reset()
      @fault = none
    }

    answer = @chip.run(command) else return :refused
    if is_write and not @has_lost_answer { @record(command) }
    @has_lost_answer = trouble == :lost_answers or (trouble == :lost_write_answers and is_write)
    if @has_lost_answer { :lost } else { :answer(answer) }
  }
}

fn Recorder.swap_if_due(edit self) {
  next = @swap.take() else return
  if next.after_commands == 0 {
    @plug(next.socket, next.plug)
  } else {
    @swap = Swap { ..next, after_commands: next.after_commands - 1 }
  }
}

fn Recorder.next_trouble(edit self) -> Trouble? {
  edit fault = @fault else return none
  if fault.after_commands == 0 and fault.after_writes == 0 { return fault.trouble }
  if fault.after_commands > 0 { fault.after_commands -= 1 }
  none
}

fn Recorder.record(edit self, write: u16) {
  @writes.push(write)
  @history.push(@chip)
  if edit @fault is some(fault) and fault.after_writes > 0 { fault.after_writes -= 1 }
}

pub fn Recorder.start_over(edit self, take parts: List<Part>) {
  self = Recorder { chip: Simulator.new(parts) }
  @forget()
}

pub fn Recorder.suffer(edit self, fault: Fault?) { @fault = fault }
pub fn Recorder.mend(edit self) { @fault = none }
pub fn Recorder.reset(edit self) { @chip.reset() }
pub fn Recorder.swap_later(edit self, swap: Swap?) { @swap = swap }

pub fn Recorder.plug(edit self, socket: Node, plug: Resistance) {
  @plugs[socket] = plug
  @chip.plug(socket, plug)
}

pub fn Recorder.unplug(edit self, socket: Node) {
  _ = @plugs.swap_remove(socket)
  @chip.unplug(socket)
}

pub fn Recorder.forget(edit self) {
  @start = copy @chip
  @writes.clear()
  @history.clear()
  @commands = 0
}

pub fn Recorder.forget_first(edit self) {
  _ = @writes.remove(0)
  @start = @history.remove(0)
}

// A route's attenuation after each write, which is none while it's silent.
pub fn Recorder.volumes(self, source: Node, output: Node) -> List<Int?> {
  @history.map(chip => volume_of(chip, source, output))
}

// What the outputs got after each write.
pub fn Recorder.sounds(self) -> List<Sound> { @history.map(sound_of) }

pub fn Recorder.sound(self) -> Sound { sound_of(@chip) }
pub fn Recorder.heard(self) -> List<Heard> { heard_on(@chip) }

// What has played at one volume from the start of the record until now.
pub fn Recorder.unbroken(self) -> List<Heard> {
  var unbroken = heard_on(@start)
  for chip in @history {
    now = heard_on(chip)
    unbroken.retain(heard => now.has(heard))
  }

  unbroken
}
