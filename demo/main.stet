// A few minutes at a call screeners' desk, on the simulated chip.

import soundroute { Driver, Request, Unmet, Write }
import soundroute/protocol { Link, Node }
import soundroute/simulator { Simulator }
import soundroute/station {
  caller, desk_microphone, earphone_a, earphone_b, microphone_a, microphone_b, program, speaker,
  studio, to_caller,
}

fn screening() -> List<Request> {
  [
    Request { name: "the show", source: program, output: studio, attenuation: 6 },
    Request { name: "A listens", source: caller, output: earphone_a, attenuation: 6, priority: 5 },
    Request { name: "A talks", source: microphone_a, output: to_caller, priority: 5 },
    Request { name: "B talks", source: microphone_b, output: to_caller, priority: 3 },
    Request {
      name: "the desk listens",
      source: caller,
      output: speaker,
      attenuation: 18,
      fallback_for: earphone_a,
      priority: 1,
    },
    Request {
      name: "the desk talks",
      source: desk_microphone,
      output: to_caller,
      fallback_for: microphone_a,
      priority: 1,
    },
  ]
}

fn on_air() -> List<Request> {
  [
    Request { name: "the show", source: program, output: studio, attenuation: 6 },
    Request { name: "the caller on air", source: caller, output: studio, attenuation: 6 },
  ]
}

fn main() {
  var chip = station.chip()
  var driver = with Link = edit chip { Driver.open() }
  Console.print("The chip has {driver.nodes().size} nodes.")

  with Link = edit chip {
    for source in [caller, desk_microphone, microphone_a, microphone_b] {
      driver.keep_separate(source, studio)
    }
  }

  request("A call comes in, and is kept out of the studio.", edit driver, edit chip, screening())

  chip.plug(earphone_a, station.office_headset)
  interrupt("Screener A plugs in an office headset.", edit driver, edit chip)

  chip.plug(earphone_a, station.earbuds)
  interrupt("She swaps it for earbuds, which need less volume.", edit driver, edit chip)

  chip.plug(earphone_b, station.office_headset)
  interrupt(
    "Screener B plugs in, but the chip can pick only one microphone.",
    edit driver,
    edit chip,
  )

  chip.unplug(earphone_b)
  chip.plug(earphone_a, station.line_cable)
  interrupt("Both leave, and someone patches socket A to a recorder.", edit driver, edit chip)

  request("The caller is put on the air by mistake.", edit driver, edit chip, on_air())

  driver.allow(caller, studio)
  request("The producer allows it.", edit driver, edit chip, on_air())
}

fn request(title: Str, edit driver: Driver, edit chip: Simulator, requests: [Request]) {
  Console.print("\n{title}")
  with Link = edit chip {
    print_writes(driver.request(requests)) catch Unmet(unmet) { Console.print("  {unmet}") }
  }

  print_states(driver)
  print_sound(chip)
}

fn interrupt(title: Str, edit driver: Driver, edit chip: Simulator) {
  Console.print("\n{title}")
  with Link = edit chip {
    print_writes(driver.handle_interrupt()) catch Unmet(unmet) { Console.print("  {unmet}") }
  }

  print_states(driver)
  print_sound(chip)
}

fn print_writes(writes: [Write]) {
  Console.print(
    "  {writes.size.with_noun("write", "writes")}: {writes.map(write => "{write}").join(" ")}"
  )
}

fn print_states(driver: Driver) {
  for status in driver.states() { Console.print("  {status}") }
}

fn print_sound(chip: Simulator) {
  for output in [studio, to_caller, speaker, earphone_a, earphone_b] {
    for signal in chip.signals(output) {
      Console.print("  {name(signal.source)} -> {name(output)}, at {-signal.attenuation} dB")
    }
  }
}

table name(node: Node) -> Str {
  station.caller          => "caller"
  station.program         => "program"
  station.desk_microphone => "desk microphone"
  station.microphone_a    => "microphone A"
  station.microphone_b    => "microphone B"
  station.studio          => "studio"
  station.to_caller       => "caller's line"
  station.speaker         => "speaker"
  station.earphone_a      => "earphone A"
  station.earphone_b      => "earphone B"
  else                    => "an inner node"
}
