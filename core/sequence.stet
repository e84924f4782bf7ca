// Puts the writes that change a routing in an order that neither leaks nor clicks.
//
// It mutes, then adjusts, and then unmutes. While it mutes, every audible path is one that the chip
// began with, and from then on every audible path is one that it ends with. So no state in between
// joins a pair that both ends keep apart.

import ./layout { Layout }
import ./registers { Feeds, Registers, Write }
import ./safety { audible }
import ./sets { has, lowest, members, only }

// Returns the writes that take the chip from one state to another. The nodes in use are those that
// `to` powers. The others are muted and turned off, and their selectors and amplifiers are left
// alone, since nobody can hear them.
pub fn writes_between(layout: Layout, from: Registers, to: Registers) -> List<Write> {
  with_mutes = layout.all & ~layout.selectors
  var moving: u64 = 0
  for node in members(layout.selectors & to.powered) {
    if from.feeds[node] != to.feeds[node] { moving |= only(node) }
  }

  waking = to.powered & ~from.powered
  during = feeds_during_change(layout, from, to, moving | waking)

  // Outputs are muted before the mixers that feed them, and unmuted after, so that each starts or
  // stops in one step.
  var writes = List<Write>()
  for node in reverse members(with_mutes).list() {
    for input in members(from.feeds[node] & ~during[node]) { writes.push(:mute(node, input)) }
  }

  for node in members(moving) { writes.push(:select(node, lowest(to.feeds[node]))) }
  for node in members(waking) { writes.push(:power_on(node)) }

  // Amplifiers go down before any goes up, so a route that plays throughout may dip but never
  // swells.
  for node in members(to.powered) {
    if to.notches[node] > from.notches[node] { writes.push(:attenuate(node, to.notches[node])) }
  }

  for node in members(to.powered) {
    if to.notches[node] < from.notches[node] { writes.push(:attenuate(node, to.notches[node])) }
  }

  for node in members(with_mutes) {
    for input in members(to.feeds[node] & ~during[node]) { writes.push(:unmute(node, input)) }
  }

  // Nobody is waiting for these, so they come after the sound is back.
  for node in members(from.powered & ~to.powered) { writes.push(:power_off(node)) }
  writes
}

// Returns the feeds that can stay while the `clicking` nodes change. Each click is stopped at the
// first mute after it, so that the other inputs of a shared mixer play on.
fn feeds_during_change(layout: Layout, from: Registers, to: Registers, clicking: u64) -> Feeds {
  var feeds = copy from.feeds
  for node in members(layout.all & ~layout.selectors) { feeds[node] &= to.feeds[node] }

  var noisy = clicking
  for node in members(audible(feeds, layout.outputs)) {
    if has(layout.selectors, node) {
      if feeds[node] & noisy != 0 { noisy |= only(node) }
    } else if has(layout.outputs & clicking, node) {
      feeds[node] = 0
    } else {
      feeds[node] &= ~noisy
    }
  }

  feeds
}
