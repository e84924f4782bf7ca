// Conferences, where everyone hears everyone else, on chips that have a mixer for each person.

import random
import soundroute { Driver, Priority, Request }
import soundroute/protocol { Link, Node, Resistance }
import soundroute/simulator { Part, Simulator }
import ../fixtures/builders { nodes, wish }
import ./support/desks { pick }
import ./support/probes { signal }

// The sources come first, and then a mixer and a selector for each person. The outputs are to
// follow.
fn mixing(take sources: List<Part>, people: Size) -> List<Part> {
  count = sources.size
  sources
    + List.filled(people, Part { kind: :mixer, inputs: nodes(0, count) })
    + List.filled(people, Part { kind: :selector, inputs: nodes(count, people) })
}

fn conference_chip(people: Size) -> Simulator {
  Simulator.new(
    mixing(List.filled(people, Part { kind: :playback }), people)
      + nodes(2 * people, people).map(input => Part { kind: :line_out, inputs: [input] })
  )
}

// Each source goes to every output but its own. They're listed source by source.
fn conference(people: Size, priority: Priority? = none) -> List<Request> {
  nodes(0, people).flat_map(
    source => nodes(3 * people, people)
      .filter(output => output != 3 * people + source)
      .map(output => wish(source, output, priority: priority))
  )
}

fn all_play(driver: Driver) -> Bool { driver.states().all(status => status.state is :playing) }

test "a conference is met in any order, with or without priorities" {
  set_time_limit(120s)
  people = each(8, 10, 16)
  var requests = conference(people, each(none, some(5))), rng = random.new(1)
  match each(0..3) {
    0 => {}
    1 => requests.sort_by(request => request.output)
    else => rng.shuffle(edit requests)
  }

  var chip = conference_chip(people)
  var driver = with Link = edit chip { Driver.open() }
  with Link = edit chip { driver.request(requests) }
  expect all_play(driver)
  for person in 0..people {
    others = nodes(0, people).filter(source => source != person)
    expect chip.signals(3 * people + person) == others.map(source => signal(source))
  }
}

// Node 0 is a playback, and person n has microphone n + 1.
fn headset_chip(people: Size) -> Simulator {
  microphones = nodes(1 + 3 * people, people).map(socket => Part { kind: :microphone, socket })
  Simulator.new(
    mixing([Part { kind: :playback }] + microphones, people)
      + nodes(1 + 2 * people, people)
        .map(input => Part { kind: :earphone, inputs: [input], range: 48 })
  )
}

fn headset_conference(people: Size) -> List<Request> {
  nodes(0, people + 1).flat_map(
    source => nodes(1 + 3 * people, people)
      .filter(output => output != 3 * people + source)
      .map(output => wish(source, output))
  )
}

const broadcast_headset = Resistance { earphone: 300, microphone: 600 }

test "twelve people join one at a time, and nobody is muted" with Link = headset_chip(12) {
  set_time_limit(120s)
  var driver = Driver.open()
  driver.request(headset_conference(12))
  for socket in nodes(37, 12) {
    Link.plug(socket, broadcast_headset)
    expect not driver.handle_interrupt().any(write => write is :mute(_, _))
  }

  expect driver.standing.size == 144 and all_play(driver)
}

// Puts the requests in any order, and makes them all essential, all of one priority or a mixture.
fn arranged(edit rng: random.Rng, take requests: List<Request>) -> List<Request> {
  if rng.below(4) > 0 { rng.shuffle(edit requests) }
  match rng.below(3) {
    0 => requests.sort_by(request => request.source)
    1 => requests.sort_by(request => request.output)
    else => {}
  }

  priorities: List<Priority?> = pick(edit rng, [[none], [5], [1, 2, 3], [none, 1, 2]])
  for edit request in requests { request.priority = pick(edit rng, priorities) }
  requests
}

test "any conference is met, whatever was playing" (seed: u64) {
  set_time_limit(120s)
  var rng = random.new(seed)
  people = 2 + rng.below(15)
  with Link = conference_chip(people) {
    var driver = Driver.open()

    // Outputs that hear just the same few people can share a mixer, and will have to part.
    (speakers, chance) = (rng.below(4), 1 + rng.below(4))
    earlier =
      conference(people).filter(request => request.source < speakers or rng.below(4) >= chance)
    for requests in [earlier, conference(people)] {
      driver.request(arranged(edit rng, requests))
      expect all_play(driver)
    }
  }
}

test "however people come and go, nobody else is muted" (seed: u64) {
  set_time_limit(120s)
  var rng = random.new(seed), present = List<Node>()
  people = 2 + rng.below(14)
  with Link = headset_chip(people) {
    var driver = Driver.open()
    driver.request(arranged(edit rng, headset_conference(people)))
    for _ in 0..2 * people {
      socket: Node = 1 + 3 * people + rng.below(people)
      if not present.has(socket) {
        present.push(socket)
        Link.plug(socket, broadcast_headset)
        expect not driver.handle_interrupt().any(write => write is :mute(_, _))
      } else if rng.below(3) == 0 {
        present.retain(other => other != socket)
        Link.unplug(socket)
        expect not driver.handle_interrupt()
          .any(write => write is :mute(output, _) and present.has(output))
      }

      expect present.all(output => Link.signals(output).size == present.size)
    }
  }
}
