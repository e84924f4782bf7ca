// The driver's record of the chip, and the only code that writes to it. The record saves reading
// over the slow link, and lets each write be checked before it's sent.

import ../protocol { Node }
import ./layout { Layout, are_ends, discover, greet }
import ./link { ChipError, ask, ask_for_set, send }
import ./pairs { Pairs, no_pairs }
import ./registers { Feeds, Registers, Write, encode, feeds_after }
import ./safety { is_safe, keeps_separate, lifts_only, makes_no_click, makes_no_leak }
import ./sets { has, is_subset, members, only }
import ./wiring { carries }

pub type Chip {
  pub readonly layout: Layout,
  pub readonly registers: Registers = Registers {},
  pub readonly separate: Pairs = no_pairs,

  // This is false while `registers` may differ from the chip's own, as after a write that failed.
  pub readonly is_in_step: Bool = false,
}
  claim @layout.has_wires(@registers.feeds)
  claim every output: Node {
    every source: Node {
      if has_bit(@separate[output], source) { are_ends(@layout, source, output) }
    }
  }

pub fn Chip.open() -> Chip {
  claim if succeeds { result.is_in_step }

  var chip = Chip { layout: discover() }
  chip.read_back()
  chip
}

// Each answer about a node's feeds was the half of these that the data sheet says.
spec fn answered_with(held: Feeds) -> Bool {
  every ask(question, node, half) returned answer {
    if question is :feeds {
      u64(answer) == if half == 0 { held[node] & 0xffff_ffff } else { held[node] >> 32 }
    }
  }
}

// Reads every setting from the chip.
pub fn Chip.read_back(edit self) {
  claim @is_in_step == succeeds and @separate == old @separate

  // The record has just the inputs that the chip has unmuted or selected.
  claim every held: Feeds {
    if succeeds and @layout.has_wires(held) and answered_with(held) { @registers.feeds == held }
  }

  @is_in_step = false
  if greet() != @layout.nodes.size { fail ChipError.wrong_chip }

  var registers = Registers {}
  for node in members(@layout.all) {
    invariant every held: Feeds {
      if @layout.has_wires(held) and answered_with(held) {
        every done: Node {
          has_bit(_rest.rest, done) or registers.feeds[done] == held[done]
        }
      }
    }

    inputs = @layout.inputs[node]
    feeds = read_feeds(node, inputs)
    [notch, power, _, _] = ask(:level, node).le_bytes()
    is_stuck = has(@layout.selectors, node) and feeds.count_ones() != 1
    if is_stuck or feeds & ~inputs != 0 or notch > @layout.ranges[node] or power > 1 {
      fail ChipError.bad_node(node)
    }

    registers.feeds[node] = feeds
    registers.notches[node] = notch
    if power == 1 { registers.powered |= only(node) }
  }

  @registers = registers
  @is_in_step = true
}

fn read_feeds(node: Node, inputs: u64) -> u64 {
  claim every held: Feeds {
    if succeeds and is_subset(held[node], inputs) and answered_with(held) { result == held[node] }
  }

  ask_for_set(:feeds, node, inputs)
}

// Sends one write. Callers have to prove that it's safe, so the check here never fails. It's kept
// for builds that skip the proofs, where a write that isn't safe panics and isn't sent.
pub fn Chip.write(edit self, write: Write) {
  require @is_in_step
  proved require @is_in_step and is_safe(@registers.feeds, @layout.outputs, @separate, write)
  proved require if write is :unmute(node, input) | :select(node, input) {
    has_bit(@layout.inputs[node], input)
  }

  claim before send(word) {
    word == encode(write)
      and makes_no_leak(old @registers.feeds, old @separate, write)
      and makes_no_click(old @registers.feeds, old @layout.outputs, write)
  }

  claim @is_in_step == succeeds and @separate == old @separate
  claim if succeeds { @registers.feeds == feeds_after(old @registers.feeds, write) }
  claim if keeps_separate(old @registers.feeds, old @separate) {
    keeps_separate(@registers.feeds, @separate)
  }

  if not is_safe(@registers.feeds, @layout.outputs, @separate, write) {
    panic("the driver planned a write that would leak or click")
  }

  @is_in_step = false
  _ = send(encode(write))
  @registers.apply(write)
  @is_in_step = true
}

// Has every later write checked against this pair. The caller has already parted them.
pub fn Chip.keep_separate(edit self, source: Node, output: Node) {
  proved require are_ends(@layout, source, output)
    and not carries(@layout, @registers.feeds, source, output)
  proved require safety.joins_none(@registers.feeds, @separate)

  claim has_bit(@separate[output], source) and keeps_separate(@registers.feeds, @separate)
  claim every node: Node { old @separate[node] & ~@separate[node] == 0 }

  @separate[output] |= only(source)
  @confirm_separated()
}

// Like the check on each write, this is proved never to fail.
pub fn Chip.confirm_separated(self) {
  proved require safety.joins_none(@registers.feeds, @separate)

  if not safety.joins_none(@registers.feeds, @separate) { panic("a separate pair is joined") }
}

pub fn Chip.allow(edit self, source: Node, output: Node) {
  claim lifts_only(old @separate, @separate, source, output)

  @separate[output] &= ~only(source)
}
