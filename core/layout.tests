import random
import ../protocol { Link }
import ../simulator { Part }
import ./samples { layout_of, mixer, output, random_parts, selector, source }

test "discovery finds every node and wire of the largest chip" (seed: u64) {
  var rng = random.new(seed)
  parts = random_parts(edit rng, 12, 40, 12, 63)
  expect layout_of(parts).nodes == parts.map(part => NodeInfo {
    kind: part.kind,
    inputs: part.inputs,
    range: part.range,
    socket: none,
  })
}

test "a microphone belongs to its earphone's socket" {
  found = layout_of([Part { kind: :microphone, socket: 1 }, Part { kind: :earphone, inputs: [0] }])
  expect found.nodes.all(info => info.socket == 1) and found.sockets == 0b10
}

test "a chip that breaks the data sheet is refused, and the node is named" {
  expect layout_of([source(), mixer([0, 2]), mixer([1])]) fails :bad_node(1)
  expect layout_of([source(), mixer([0, 1])]) fails :bad_node(1)
  expect layout_of([source(), selector([])]) fails :bad_node(1)
  expect layout_of([source(), output(0), mixer([1])]) fails :bad_node(2)
  expect layout_of([source(), source(), Part { kind: :capture, inputs: [0, 1] }]) fails :bad_node(2)
  expect layout_of([Part { kind: :microphone, socket: 1 }, output(0)]) fails :bad_node(0)

  microphone = Part { kind: :microphone, socket: 2 }
  earphone = Part { kind: :earphone, inputs: [0] }
  expect layout_of([microphone, microphone, earphone]) fails :bad_node(1)
}

test "a device that isn't this chip is refused" {
  Link.exchange.answer_next(:answer(each(0, 0x5c00, 0x5c41, 0xffff_ffff)))
  expect discover() fails :wrong_chip
}

test "an unknown kind, or a range or a socket that's too large, is refused" {
  Link.exchange.answer_next(:answer(0x5c01))
  Link.exchange.answer_next(:answer(each(0x08, 0x4000, 0x40_0002)))
  expect discover() fails :bad_node(0)
}
