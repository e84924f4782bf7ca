// Ways to find out what a simulated chip is doing, without asking the driver.

import soundroute/protocol { Node }
import soundroute/simulator { Signal, Simulator }

pub fn signal(source: Node, attenuation: Int = 0) -> Signal { Signal { source, attenuation } }

// What each output gets, in the order of the outputs.
pub type Sound = List<List<Signal>>

pub fn sound_of(chip: Simulator) -> Sound {
  var sound = Sound()
  for node, part in chip.parts {
    if part.kind.role is :output { sound.push(chip.signals(node)) }
  }

  sound
}

// Each output gets only sources that it gets at least as loudly in one of the `allowed` sounds.
pub fn is_no_louder(sound: Sound, allowed: [Sound]) -> Bool {
  for i, signals in sound {
    others = allowed.flat_map(other => other[i])
    for each in signals {
      if not others.any(
        other => other.source == each.source and other.attenuation <= each.attenuation
      ) {
        return false
      }
    }
  }

  true
}

// A source, an output that it reaches, and its attenuation there.
pub type Heard = (Node, Node, Int)

pub fn heard_on(chip: Simulator) -> List<Heard> {
  var heard = List<Heard>()
  for node, part in chip.parts {
    if part.kind.role is not :output { continue }
    for each in chip.signals(node) { heard.push((each.source, node, each.attenuation)) }
  }

  heard
}

// A route's attenuation, which is none if it's silent.
pub fn volume_of(chip: Simulator, source: Node, output: Node) -> Int? {
  chip.signals(output).first_where(each => each.source == source)?.attenuation
}

// The nodes from a source to an output.
pub type Path = List<Node>

// The unmuted paths that reach the chip's outputs, in the order of the outputs.
pub fn paths_on(chip: Simulator) -> List<Path> {
  var paths_to = List<List<Path>>(), paths = List<Path>()
  for node, setting in settings_of(chip) {
    role = chip.parts[node].kind.role
    arriving: List<Path> = if role is :source {
      [[]]
    } else {
      setting.feeds.flat_map(input => paths_to[input])
    }

    paths_to.push(arriving.map(path => path + [node]))
    if role is :output { paths.extend(paths_to[node]) }
  }

  paths
}

// A node has power just if it has an unmuted path to an output.
pub fn powers_only_what_plays(chip: Simulator) -> Bool {
  var used = Set<Node>()
  for node, setting in reverse settings_of(chip) {
    is_used =
      used.has(node) or (chip.parts[node].kind.role is :output and not setting.feeds.is_empty())
    if is_used { used.extend(setting.feeds) }
    if is_used != setting.is_powered { return false }
  }

  true
}

// A node's inputs that are unmuted or selected, and its power switch.
data Setting { feeds: List<Node>, is_powered: Bool }

// The simulator only gives these out in its answers, so this asks a copy of it.
fn settings_of(chip: Simulator) -> List<Setting> {
  var probed = copy chip, settings = List<Setting>()
  _ = ask(edit probed, :hello)
  for node, part in chip.parts {
    feeds = ask(edit probed, :feeds, node, 0) | (ask(edit probed, :feeds, node, 1) << 32)
    settings.push(Setting {
      feeds: part.inputs.filter(input => (feeds >> input) & 1 == 1),
      is_powered: ask(edit probed, :level, node) >= 256,
    })
  }

  settings
}

fn ask(edit chip: Simulator, verb: Verb, node: Node = 0, half: Node = 0) -> u64 {
  u64(chip.run(command(verb, node, half)) else panic("the chip was greeted"))
}

// The verbs that the tests send themselves, as CHIP.md has them.
pub table Verb | code: Int {
  hello        | 0
  feeds        | 3
  level        | 4
  mute         | 8
  unmute       | 9
  select       | 10
  power        | 11
}

pub fn command(verb: Verb, node: Node = 0, argument: Node = 0) -> u16 {
  u16(4096 * verb.code + 64 * node + argument)
}
