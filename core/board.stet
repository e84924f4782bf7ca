// The chip and its plugs, as the driver knows them. Each call that uses the link begins by
// inspecting the board, and ends by settling it on a routing.

import ../protocol { Node }
import ./backlog { Backlog }
import ./chip { Chip }
import ./headsets { Headset }
import ./layout { Layout }
import ./link
import ./registers { Feeds, Write, feeds_after }
import ./requests { Request, are_allowed, carries_only, fallbacks_give_way, replaced_fallbacks }
import ./routing { Routing, complete_routing_is_a_goal }
import ./safety { is_safe, joins_none, keeps_separate, upstream }
import ./search { is_within }
import ./sequence { feeds_after_all, is_quiet_step, plays_part_of, writes_between }
import ./sets { are_apart, lowest, members, only }
import ./sockets { Sockets }
import ./wiring { carries_no_more, is_complete }

pub data Board {
  chip: Chip,

  // The models to recognize.
  headsets: List<Headset>,
  sockets: Sockets = Sockets {},
  backlog: Backlog = Backlog.new(),
}

// The chip can be set to the routing, which joins only pairs that are requested, and no requested
// pair is separate.
pub spec fn Board.may_play(self, routing: Routing, requests: [Request]) -> Bool {
  are_allowed(requests, @chip.layout, @chip.separate)
    and is_complete(@chip.layout, routing.flow.feeds)
    and carries_only(@chip.layout, routing.flow.feeds, requests)
}

// A change that was cut short can be taken up as it is.
pub spec fn Board.can_resume(self) -> Bool {
  if @backlog.unfinished is some(change) { is_within(@chip.layout, change.routing, change.routes) }
}

// A call has inspected the board, and has yet to settle it.
pub spec fn Board.is_inspected(self) -> Bool { @chip.is_in_step and not @backlog.is_settled }

// The chip is settled. It joins no pair that the routing doesn't, and no fallback plays beside a
// plug.
pub spec fn Board.plays_only(self, routing: Routing, requests: [Request]) -> Bool {
  @is_settled()
    and @chip.is_in_step
    and carries_no_more(@layout(), @feeds(), routing.flow.feeds)
    and joins_none(@feeds(), @chip.separate)
    and keeps_separate(@feeds(), @chip.separate)
    and fallbacks_give_way(@layout(), @feeds(), requests, @sockets)
}

// Discovers the chip and its plugs, and silences whatever it was playing.
pub fn Board.open(take headsets: List<Headset>) -> Board {
  claim if succeeds {
    result.may_play(Routing {}, []) and result.plays_only(Routing {}, [])
  }

  claim if succeeds { result.backlog.unfinished is none }

  var board = Board { chip: Chip.open(), headsets }, silence = Routing {}
  proof wiring.silence_carries_nothing(board.layout(), silence.flow)
  board.measure(board.layout().sockets, edit silence)
  _ = board.settle(edit silence, [])
  board
}

pub fn Board.layout(self) -> read Layout { @chip.layout }
pub fn Board.feeds(self) -> read Feeds { @chip.registers.feeds }
pub fn Board.is_settled(self) -> Bool { @backlog.is_settled }

// What the chip plays. An earphone that's about to be muted counts as silent already.
pub fn Board.heard(self) -> Routing {
  claim is_complete(@layout(), result.flow.feeds)

  Routing.heard_on(@layout(), @chip.registers, @backlog.stale_contacts())
}

// Finds out what has happened to the chip since the last call, and takes the routes of any headset
// that has gone out of the `last` routing. Each change starts with this, since an interrupt may be
// on its way, and nothing should be unmuted for such a headset.
pub fn Board.inspect(edit self, edit last: Routing) {
  proved require is_complete(@layout(), last.flow.feeds) and (@chip.is_in_step or not @is_settled())
  claim is_complete(@layout(), last.flow.feeds)
  claim carries_no_more(@layout(), last.flow.feeds, old last.flow.feeds)
  claim not @is_settled() and (@chip.is_in_step or fails)
  claim @backlog.unfinished is none or identical(@backlog.unfinished, old @backlog.unfinished)

  sockets = @layout().sockets
  was_settled = @is_settled()
  @backlog.begin_call()
  if was_settled and changed_sockets(sockets) is some(changed) {
    @measure(changed, edit last)
  } else {
    @chip.read_back()
    @measure(sockets, edit last)
  }

  @backlog.note_heard(@heard())
}

// Returns none if the chip has been reset. It asks even a chip that has no sockets, to learn that.
fn changed_sockets(sockets: u64) -> u64? {
  changed = link.ask_for_set(:changes, 0, max(sockets, 1)) catch :was_reset { return none }
  changed & sockets
}

// A route was made for the headset that was there, so it ends when that headset does. Any change
// of plug may also make room, so the reasons for holding routes no longer stand.
fn Board.measure(edit self, sockets: u64, edit last: Routing) {
  proved require is_complete(@layout(), last.flow.feeds)
  claim is_complete(@layout(), last.flow.feeds)
  claim carries_no_more(@layout(), last.flow.feeds, old last.flow.feeds)
  claim @backlog.unfinished is none or identical(@backlog.unfinished, old @backlog.unfinished)

  for socket in members(sockets) {
    change = @sockets.measure(@layout(), @headsets, socket) else continue
    last.drop_ends(@layout(), change.contacts)
    last.held.clear()
    @backlog.note_plug(socket, change)
  }
}

// Brings the chip to a routing for these requests, and returns the writes that it took. A routing
// that was made before a plug went in can still have that plug's fallbacks, so they end here,
// whichever call this is and however its search went.
pub fn Board.settle(edit self, edit routing: Routing, requests: [Request]) -> List<Write> {
  require not @is_settled()
  proved require @is_inspected() and @may_play(routing, requests)

  claim @is_settled() == succeeds
  claim @may_play(routing, requests)
  claim if succeeds {
    @plays_only(old routing, requests) and @backlog.unfinished is none
  }

  claim if fails { identical(@backlog.unfinished, old @backlog.unfinished) }

  mutes = @mute_loud_earphones()
  spec start = @feeds()
  @drop_fallbacks(edit routing, requests)

  proof complete_routing_is_a_goal(@layout(), routing)
  writes = writes_between(@layout(), @chip.registers, routing.registers())
  for at, write in writes {
    invariant @chip.is_in_step
    invariant @feeds() == feeds_after_all(start, writes[..at])

    proof quiet_step_is_safe(self, routing, requests, write)
    @chip.write(write)
  }

  proof part_of_routing_is_separated(self, routing, requests, @feeds())
  @chip.confirm_separated()
  @backlog.note_settled()
  mutes + writes
}

// Takes the fallbacks whose contacts aren't vacant out of the routing.
pub fn Board.drop_fallbacks(self, edit routing: Routing, requests: [Request]) {
  proved require is_complete(@layout(), routing.flow.feeds)
  proved require are_allowed(requests, @layout(), @chip.separate)
  claim is_complete(@layout(), routing.flow.feeds)
  claim carries_no_more(@layout(), routing.flow.feeds, old routing.flow.feeds)
  claim fallbacks_give_way(@layout(), routing.flow.feeds, requests, @sockets)

  replaced = replaced_fallbacks(requests, @layout(), @sockets)
  routing.drop_routes(@layout(), replaced, @feeds())
}

// Whether `drop_fallbacks` would end no other route.
pub fn Board.can_drop_fallbacks_alone(self, routing: Routing, requests: [Request]) -> Bool {
  routing.can_drop_alone(@layout(), replaced_fallbacks(requests, @layout(), @sockets))
}

// A headset that's played more quietly than the last one is too loud until it's muted, so that
// comes before any other write.
fn Board.mute_loud_earphones(edit self) -> List<Write> {
  proved require @is_inspected()
  claim if succeeds { @chip.is_in_step }

  var writes = List<Write>()
  for earphone in members(@backlog.too_loud) {
    feeds = @feeds()
    if upstream(feeds, only(earphone)) & @layout().sources == 0 { continue }

    write = Write.mute(earphone, lowest(feeds[earphone]))
    @chip.write(write)
    writes.push(write)
  }

  @backlog.note_earphones_muted()
  writes
}

proof fn part_of_routing_is_separated(
  board: Board,
  routing: Routing,
  requests: [Request],
  feeds: Feeds,
) {
  require board.may_play(routing, requests)
  require plays_part_of(feeds, routing.flow.feeds, board.layout().outputs)
  claim carries_only(board.layout(), feeds, requests)
  claim joins_none(feeds, board.chip.separate)

  prove every output: Node {
    upstream(feeds, only(output)) & board.chip.separate[output] == 0
  } by {
    prove are_apart(upstream(feeds, only(output)), board.chip.separate[output])
  }
}

proof fn quiet_step_is_safe(board: Board, routing: Routing, requests: [Request], write: Write) {
  require board.may_play(routing, requests)
  require is_quiet_step(board.layout(), board.feeds(), routing.flow.feeds, write)
  claim is_safe(board.feeds(), board.layout().outputs, board.chip.separate, write)

  if write is :unmute(_, _) | :select(_, _) {
    part_of_routing_is_separated(board, routing, requests, feeds_after(board.feeds(), write))
  }
}
