// All that a call leaves for later ones if it fails with a ChipError.
//
// Such a call stops partway through a change, where separate pairs are still apart. The next call
// reads the chip again and settles it, which leaves only the withdrawals. Those last until a list
// succeeds.

import ../protocol { Node }
import ./demand { Route }
import ./requests { Request }
import ./routing { Routing }
import ./sets { only }
import ./sockets { PlugChange }
import ./withdrawals { Withdrawals }

// A routing, and the routes that it was found for.
pub data Change { routes: List<Route>, routing: Routing }

pub type Backlog {
  // This is false from when a call first talks to the chip until the chip has a routing.
  pub readonly is_settled: Bool = false,

  // The change that's under way, or that the link cut short. A call that's made again takes it up.
  pub readonly unfinished: Change? = none,

  // The contacts whose plug has changed since the last routing was made.
  replugged: u64 = 0,

  // The earphones whose headset has been swapped for one that's played more quietly, and that have
  // yet to be muted.
  pub readonly too_loud: u64 = 0,

  // The standing routes that failed lists have left out.
  pub readonly withdrawals: Withdrawals = Withdrawals.new(),
}

pub fn Backlog.new() -> Backlog { Backlog {} }

// The contacts where whatever is heard was meant for another plug.
pub fn Backlog.stale_contacts(self) -> u64 { @replugged | @too_loud }

// The methods below are in the order that a call uses them.

pub fn Backlog.begin_call(edit self) { @is_settled = false }

pub fn Backlog.note_plug(edit self, socket: Node, change: PlugChange) {
  @unfinished = none
  @replugged |= change.contacts
  if change.is_quieter { @too_loud |= only(socket) }
}

pub fn Backlog.note_heard(edit self, heard: Routing) { @withdrawals.end_silent(heard) }

// The call has found a new routing, which suits the plugs as they are now.
pub fn Backlog.begin_change(edit self, take change: Change) {
  @unfinished = change
  @replugged = 0
}

// The call has no new routing.
pub fn Backlog.drop_change(edit self) { @unfinished = none }

pub fn Backlog.note_earphones_muted(edit self) { @too_loud = 0 }

pub fn Backlog.note_settled(edit self) {
  @is_settled = true
  @unfinished = none
  @replugged = 0
}

pub fn Backlog.note_list_accepted(edit self) { @withdrawals = Withdrawals.new() }

pub fn Backlog.note_list_failed(edit self, standing: [Request], failed: [Request]) {
  @withdrawals.add(standing, failed)
}
