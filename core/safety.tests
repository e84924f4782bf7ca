// Sources 0 and 1 reach selector 2, which reaches output 4 through mixer 3.
const outputs: u64 = 1 << 4

fn feeds_from(writes: [Write]) -> Feeds {
  var feeds: Feeds = [0; max_nodes]
  for write in writes { feeds = feeds_after(feeds, write) }
  feeds
}

fn source_1_is_private() -> Pairs {
  var separate: Pairs = [0; max_nodes]
  separate[4] = only(1)
  separate
}

fn allows(earlier: [Write], write: Write) -> Bool {
  is_safe(feeds_from(earlier), outputs, source_1_is_private(), write)
}

test "the write that would complete a leak is refused, wherever on the path it is" {
  expect not allows([:select(2, 1), :unmute(3, 2)], :unmute(4, 3))
  expect not allows([:select(2, 1), :unmute(4, 3)], :unmute(3, 2))
  expect allows([:select(2, 0), :unmute(3, 2)], :unmute(4, 3))
  expect allows([:select(2, 1)], :unmute(3, 2))
}

test "a selector or a power switch moves only behind a mute" {
  write: Write = each(:select(2, 0), :power_on(2), :power_off(0))
  expect not allows([:select(2, 0), :unmute(3, 2), :unmute(4, 3)], write)
  expect allows([:select(2, 0), :unmute(3, 2)], write)
  expect allows([:select(2, 0), :unmute(4, 3)], write)
}

test "an output's own power moves only while it's muted" {
  expect not allows([:unmute(4, 3)], :power_on(4))
  expect allows([], :power_on(4))
}

test "a chip that's leaking can still be muted" {
  expect allows([:select(2, 1), :unmute(3, 2), :unmute(3, 0), :unmute(4, 3)], :mute(3, 0))
}
