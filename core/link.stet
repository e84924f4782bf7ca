// Sends commands to the chip, and tries again when one is lost.

import ../protocol { Link, Node }

const max_tries = 3

pub type ChipError = no_answer | was_reset | canceled | wrong_chip | bad_node(Node)

ChipError is Shown {
  fn text(self) -> Text {
    match self {
      :no_answer => "the chip didn't answer {max_tries} times in a row"
      :was_reset => "the chip was reset partway through"
      :canceled => "the task was canceled while it waited for the chip"
      :wrong_chip => "the device on the link isn't this kind of chip"
      :bad_node(node) => "the chip's account of node {node} contradicts the data sheet"
    }
  }
}

// The commands that change no setting.
pub table Question | verb: u16 {
  hello            | 0
  describe         | 1
  wires            | 2
  feeds            | 3
  level            | 4
  changes          | 5
  measure          | 6
}

pub fn command(verb: u16, node: Node, argument: Node) -> u16 {
  require verb < 16

  (verb << 12) | (u16(node) << 6) | u16(argument)
}

pub fn send(word: u16) -> u32 {
  claim before Link.exchange(sent) { sent == word }

  for _ in 0..max_tries {
    match Link.exchange(word) {
      :answer(answer) => return answer
      :refused => fail ChipError.was_reset
      :canceled => fail ChipError.canceled
      :lost | :timed_out | :malformed | :cut_short(_) => {}
    }
  }

  fail ChipError.no_answer
}

pub fn ask(question: Question, node: Node = 0, argument: Node = 0) -> u32 {
  // Verbs from 8 up are writes, which mustn't get past their check by this way.
  claim before send(word) { word >> 12 < 8 }

  send(command(question.verb, node, argument))
}

// Reads a set of nodes. The link is slow, so a half with none of the `expected` nodes is skipped.
pub fn ask_for_set(question: Question, node: Node, expected: u64) -> u64 {
  low = if expected & 0xffff_ffff != 0 { ask(question, node, 0) } else { 0 }
  high = if expected >> 32 != 0 { ask(question, node, 1) } else { 0 }
  u64(low) | (u64(high) << 32)
}
