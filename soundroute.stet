// A driver for the sound chip that CHIP.md describes. It discovers the chip's nodes, finds paths
// for the routes that a program asks for, and changes between routings without a leak or a click.

pub module

import ./core/chip { Chip }
import ./core/demand { Route }
import ./core/headsets
import ./core/layout { are_ends }
import ./core/link
import ./core/registers { Feeds, feeds_after }
import ./core/requests {
  are_allowed, carries_only, check_all, explain, fallbacks_give_way, replaced_fallbacks, reason_for,
  request_behind, request_between, route_for, routes_for,
}
import ./core/routing { Current, Held, Routing, complete_routing_is_a_goal }
import ./core/safety
import ./core/search { is_within }
import ./core/sequence { feeds_after_all, is_quiet_step, plays_part_of, writes_between }
import ./core/sets { has, lowest, members, only }
import ./core/sockets { Sockets }
import ./core/states
import ./core/wiring { carries, is_complete }
import ./core/withdrawals { Withdrawals }
import ./protocol { Link, Node }

pub type ChipError = link.ChipError
pub type Headset = headsets.Headset
pub type Hold = states.Hold
pub type NodeInfo = layout.NodeInfo
pub type Ohms = headsets.Ohms
pub type Plug = headsets.Plug
pub type Priority = demand.Priority
pub type Reason = requests.Reason
pub type Request = requests.Request
pub type State = states.State
pub type Status = states.Status
pub type Unmet = requests.Unmet
pub type Write = registers.Write

// Every command that changes a setting goes through the check in Chip.write.
claim never uses Link except [link.send]
claim never uses link.send except [link.ask, Chip.write]

pub data Options {
  // The models to recognize. Nothing is routed to or from any other plug.
  headsets: List<Headset> = headsets.common_headsets,

  // The most routes and wires that one call may try. Essential requests have first call on them,
  // and those that a newly opened driver meets with a tenth of this are met whatever is playing.
  max_steps: Size = 50_000,
}

pub type SeparationError = wrong_ends | still_requested(Request)

SeparationError is Shown {
  fn text(self) -> Text {
    match self {
      :wrong_ends => "only one of the chip's sources and one of its outputs can be separate"
      :still_requested(request) => "the request \"{request.name}\" still joins that pair"
    }
  }
}

// A routing, and the routes that it was found for.
data Change { routes: List<Route>, routing: Routing }

// A call that fails with a ChipError leaves the chip partway through a change, where separate pairs
// are still apart. Its requests aren't accepted, and making the call again finishes the change.
//
// It can't be copied, since a copy's record of the chip would go stale.
pub unique type Driver {
  chip: Chip,
  options: Options,
  sockets: Sockets = Sockets {},

  // The requests that were last accepted, and the last routing that was made for them.
  pub readonly standing: List<Request> = [],
  routing: Routing = Routing {},
  withdrawals: Withdrawals = Withdrawals.new(),

  // The change that's under way, or that the link cut short. It's forgotten when a plug changes.
  unfinished: Change? = none,

  // The contacts whose plug has changed since the last routing was made. Whatever is heard there
  // was meant for another plug.
  replugged: u64 = 0,

  // This is false from when a call first talks to the chip until the chip has the routing. So after
  // a ChipError, the next call reads the chip again.
  is_settled: Bool = false,
}
  // The routing joins only pairs that are requested, and no requested pair is separate.
  claim are_allowed(@standing, @chip.layout, @chip.separate)
  claim is_complete(@chip.layout, @routing.flow.feeds)
  claim carries_only(@chip.layout, @routing.flow.feeds, @standing)
  claim if @unfinished is some(change) { is_within(@chip.layout, change.routing, change.routes) }
  // Once a change is finished, that's true of the chip too.
  claim if @is_settled {
    @chip.is_in_step and carries_only(@chip.layout, @chip.registers.feeds, @standing)
  }
  claim if @is_settled { safety.is_separated(@chip.registers.feeds, @chip.separate) }
  claim if @is_settled { safety.keeps_separate(@chip.registers.feeds, @chip.separate) }
  claim if @is_settled {
    fallbacks_give_way(@chip.layout, @chip.registers.feeds, @standing, @sockets)
  }
  claim if @is_settled {
    @withdrawals.stay_silent(@chip.layout, @chip.registers.feeds)
  }

// Discovers the chip, and silences whatever it was playing.
pub fn Driver.open(take options: Options = Options {}) -> Driver fails ChipError uses Link {
  claim if succeeds { result.is_settled and result.standing.is_empty() }

  var driver = Driver { chip: Chip.open(), options }
  driver.measure(driver.chip.layout.sockets)
  _ = driver.settle()
  driver
}

// A node's number is its position here.
pub fn Driver.nodes(self) -> [NodeInfo] { @chip.layout.nodes }

// What was in the socket of an earphone or a microphone node when it was last measured. It's none
// for any other node.
pub fn Driver.plug(self, node: Node) -> Plug? { @sockets.plug(try @nodes().get(node)?.socket) }

// What each standing request is doing, in the list's order.
pub fn Driver.states(self) -> List<Status> uses nothing {
  claim result.size == @standing.size and every i, status in result {
    status.request == @standing[i] and @is_truthful(status.request, status.state)
  }

  @standing.map(request => Status { request, state: @state_of(request) })
}

// The state agrees with the driver's record of the chip and its plugs.
spec fn Driver.is_truthful(self, request: Request, state: State) -> Bool {
  is_heard = carries(@chip.layout, @chip.registers.feeds, request.source, request.output)
  is_due = requests.is_due(request, @chip.layout, @sockets)
  match state {
    :unknown => not @is_settled
    :playing => @is_settled and is_heard
    :waiting => @is_settled and not is_heard and not is_due
    :held(_) | :pending => @is_settled and not is_heard and is_due
  }
}

fn Driver.state_of(self, request: Request) -> State {
  claim if are_ends(@chip.layout, request.source, request.output) { @is_truthful(request, result) }

  if not @is_settled { return :unknown }
  if has(safety.upstream(@chip.registers.feeds, only(request.output)), request.source) {
    return :playing
  }

  route = route_for(request, @chip.layout, @sockets) else return :waiting
  if @withdrawals.is_left_out(route) { return :pending }

  held = @routing.held.first_where(held => held.route == route) else return :pending
  :held(Hold {
    reason: reason_for(held.obstacle),
    rival: held.rival.map(rival => request_behind(rival, @standing)),
  })
}

// Replaces all of the standing requests with these, and returns the writes that it took. One with a
// priority is held if it doesn't fit. If the essential ones can't all be met, it fails with Unmet,
// and the old ones stand. They go on playing, apart from any that a change of plug has ended. They
// also stand after a ChipError, but those that it left out aren't started until a list succeeds.
pub fn Driver.request(edit self, wanted: [Request]) -> ignorable List<Write> fails ChipError | Unmet
    uses Link {
  claim if succeeds { @standing == wanted and @is_settled }
  claim if fails { @standing == old @standing }
  claim @is_settled or fails ChipError or Sockets.measure never called
  claim @chip.separate == old @chip.separate

  check_all(wanted, @chip.layout, @chip.separate)
  @replace_standing(wanted) catch ChipError(e) {
    @withdrawals.add(@standing, wanted)
    fail e
  }
}

// Call this when the chip raises its interrupt. It identifies what has been plugged in or pulled
// out, routes the standing requests to suit, and returns the writes that it took. If the essential
// ones can't all be met, it fails with Unmet. The routes of a headset that has gone then end, as do
// the fallbacks for a contact that's no longer vacant, and the rest play on.
pub fn Driver.handle_interrupt(edit self) -> ignorable List<Write> fails ChipError | Unmet
    uses Link {
  claim @is_settled or fails ChipError
  claim @standing == old @standing and @chip.separate == old @chip.separate

  @catch_up()
  @reroute()
}

// Declares that a source must never reach an output, until `allow` lifts that. It fails if a
// standing request joins them, so withdraw that first.
pub fn Driver.keep_separate(edit self, source: Node, output: Node) fails SeparationError | ChipError
    uses Link {
  claim if succeeds {
    has_bit(@chip.separate[output], source)
      and safety.keeps_separate(@chip.registers.feeds, @chip.separate)
  }

  claim every node: Node { old @chip.separate[node] & ~@chip.separate[node] == 0 }
  claim @is_settled or fails ChipError or Sockets.measure never called
  claim @standing == old @standing

  if not are_ends(@chip.layout, source, output) { fail SeparationError.wrong_ends }
  if request_between(@standing, source, output) is some(request) {
    fail SeparationError.still_requested(request)
  }

  // A list that failed partway may have joined them.
  if not @is_settled { @recover() }
  @chip.keep_separate(source, output)
}

// Lets a later request join a pair that was declared separate.
pub fn Driver.allow(edit self, source: Node, output: Node) {
  claim safety.lifts_only(old @chip.separate, @chip.separate, source, output)

  @chip.allow(source, output)
}

// Settles a chip whose change was cut short. New plugs are left for their interrupt to route. But
// other routes may only go silent with a fallback if no valid routing is found, so that case has to
// search for one.
fn Driver.recover(edit self) {
  claim @is_settled or fails
  claim @standing == old @standing and @chip.separate == old @chip.separate

  @catch_up()
  replaced = replaced_fallbacks(@standing, @chip.layout, @sockets)
  if @routing.can_drop_alone(@chip.layout, replaced) {
    @carry_on(@options.max_steps)
  } else {
    _ = @reroute() catch Unmet(_) {}
  }
}

fn Driver.replace_standing(edit self, wanted: [Request]) -> List<Write> {
  proved require are_allowed(wanted, @chip.layout, @chip.separate)
  claim @is_settled or fails ChipError
  claim @standing == if succeeds { wanted } else { old @standing }
  claim @chip.separate == old @chip.separate

  @catch_up()
  var steps = @options.max_steps
  change = @plan(routes_for(wanted, @chip.layout, @sockets), edit steps) catch e {
    @carry_on(steps)
    fail explain(e, wanted)
  }

  old_standing = replace(edit @standing, copy wanted)
  old_routing = replace(edit @routing, copy change.routing)
  old_withdrawals = replace(edit @withdrawals, Withdrawals.new())
  @make(change) catch e {
    (@standing, @routing, @withdrawals) = (old_standing, old_routing, old_withdrawals)
    fail e
  }
}

// Routes the standing requests. The caller has caught up with the chip.
fn Driver.reroute(edit self) -> List<Write> {
  proved require not @is_settled and @chip.is_in_step
  claim @is_settled or fails ChipError

  var steps = @options.max_steps
  change = @plan_standing(edit steps) catch e {
    @carry_on(steps)
    fail explain(e, @standing)
  }

  @routing = copy change.routing
  @make(change)
}

// The driver has just taken this change's routing as its own.
fn Driver.make(edit self, take change: Change) -> List<Write> {
  proved require not @is_settled and @chip.is_in_step
  proved require is_within(@chip.layout, change.routing, change.routes)
  proved require @withdrawals.stay_silent(@chip.layout, @routing.flow.feeds)
  claim @is_settled == succeeds

  @replugged = 0
  @unfinished = change
  @settle()
}

spec fn Driver.asks_for(self, routes: [Route]) -> Bool {
  every route in routes {
    requests.is_requested(@standing, route.source, route.output)
      and not @withdrawals.has_ended(route)
  }
}

// The routes that the standing requests call for.
fn Driver.asked_for(self) -> List<Route> {
  claim @asks_for(result)

  routes_for(@standing, @chip.layout, @sockets).filter(route => not @withdrawals.has_ended(route))
}

// A route that a failed list left out ends if it would have to move, and the rest are then planned
// without it.
fn Driver.plan_standing(self, edit steps: Size) -> Change {
  claim if succeeds {
    is_within(@chip.layout, result.routing, result.routes) and @asks_for(result.routes)
  }

  var change = @plan(@asked_for(), edit steps)
  loop {
    invariant @asks_for(change.routes)

    ending = @withdrawals.restarted_by(change.routing, change.routes, @heard())
    if ending.is_empty() { return change }

    routes = change.routes.filter(route => not ending.has(route))
    change = @plan(routes, edit steps) catch e {
      if e.obstacle is not :gave_up or not change.routing.can_drop_alone(@chip.layout, ending) {
        fail e
      }

      // The answer so far will do, but what's held might have fitted.
      var routing = copy change.routing
      routing.drop_routes(@chip.layout, ending, @chip.registers.feeds)
      routing.held = routing.held.map(held => if held.obstacle is :conflict {
        Held { route: held.route, obstacle: :gave_up }
      } else {
        held
      })

      return Change { routes, routing }
    }
  }
}

// A change that was cut short is taken up as it is, since a search that starts from half of it
// might run out of steps.
fn Driver.plan(self, routes: [Route], edit steps: Size) -> Change {
  proved require every route in routes { are_ends(@chip.layout, route.source, route.output) }
  claim if succeeds {
    result.routes == routes and is_within(@chip.layout, result.routing, routes)
  }

  if @unfinished is some(change) and change.routes == routes { return change }
  Change { routes: copy routes, routing: search.find(@chip.layout, routes, @current(), edit steps) }
}

// An earphone that's about to be muted counts as silent already.
fn Driver.heard(self) -> Routing {
  claim is_complete(@chip.layout, result.flow.feeds)

  Routing.heard_on(@chip.layout, @chip.registers, @replugged | @sockets.too_loud)
}

fn Driver.current(self) -> Current {
  var last = copy @routing
  last.drop_routes(@chip.layout, @withdrawals.ended_routes(), @chip.registers.feeds)
  Current { heard: @heard(), last }
}

// Settles the chip in a call that has no new routing.
fn Driver.carry_on(edit self, max_steps: Size) {
  proved require not @is_settled and @chip.is_in_step
  claim @is_settled == succeeds

  @unfinished = none
  if @heard().flow != @routing.flow
      or not @withdrawals.are_silent_in(@chip.layout, @routing.flow.feeds) {
    @drop_fallbacks()
    @routing = @what_can_be_kept(max_steps)
  }

  _ = @settle()
}

// The chip doesn't have the last routing. This goes on with the routes that are heard or in that
// routing, if they're still asked for, and leaves them where they're heard if it can.
fn Driver.what_can_be_kept(self, max_steps: Size) -> Routing {
  claim is_complete(@chip.layout, result.flow.feeds)
  claim carries_only(@chip.layout, result.flow.feeds, @standing)
  claim @withdrawals.stay_silent(@chip.layout, result.flow.feeds)

  // A fallback that's still heard takes the same routes with it as at any other time.
  var heard = @heard()
  replaced = replaced_fallbacks(@standing, @chip.layout, @sockets)
  heard.drop_routes(@chip.layout, replaced, @chip.registers.feeds)

  var routes = @asked_for().filter(route => heard.joins(route) or @routing.joins(route))
  var steps = max_steps
  current = @current()
  loop {
    invariant @asks_for(routes)

    var kept = search.keep(@chip.layout, routes, current, edit steps)
    ending = @withdrawals.restarted_by(kept, routes, current.heard)
    if ending.is_empty() {
      // The reasons for holding routes only stand while the same ones play.
      due = routes_for(@standing, @chip.layout, @sockets)
      if due.all(route => kept.joins(route) == @routing.joins(route)) { kept.held = @routing.held }
      return kept
    }

    routes.retain(route => not ending.has(route))
  }
}

// Finds out what has happened to the chip since the last call. Each change starts with this, since
// an interrupt may be on its way, and nothing should be unmuted for a headset that has gone.
fn Driver.catch_up(edit self) {
  sockets = @chip.layout.sockets
  if replace(edit @is_settled, false) and changed_sockets(sockets) is some(changed) {
    @measure(changed)
  } else {
    @chip.read_back()
    @measure(sockets)
  }

  @withdrawals.end_silent(@heard())
}

// Returns none if the chip has been reset. It asks even a chip that has no sockets, to learn that.
fn changed_sockets(sockets: u64) -> u64? {
  changed = link.ask_for_set(:changes, 0, max(sockets, 1)) catch :was_reset { return none }
  changed & sockets
}

// A route was made for the headset that was there, so it ends when that headset does. Any change
// of plug may also make room, so the reasons for holding routes no longer stand.
fn Driver.measure(edit self, sockets: u64) {
  proved require not @is_settled

  for socket in members(sockets) {
    changed = @sockets.measure(@chip.layout, @options.headsets, socket)
    @routing.drop_ends(@chip.layout, changed)
    if changed == 0 { continue }

    @routing.held.clear()
    @replugged |= changed
    @unfinished = none
  }
}

// Brings the chip to the routing. A routing that was made before a plug went in can still have that
// plug's fallbacks, so they end here, whichever call this is and however its search went.
fn Driver.settle(edit self) -> List<Write> {
  require not @is_settled
  proved require @chip.is_in_step and @withdrawals.stay_silent(@chip.layout, @routing.flow.feeds)

  claim @is_settled == succeeds

  mutes = @mute_loud_earphones()
  spec start = @chip.registers.feeds
  @drop_fallbacks()

  proof complete_routing_is_a_goal(@chip.layout, @routing)
  writes = writes_between(@chip.layout, @chip.registers, @routing.registers())
  for at, write in writes {
    invariant @chip.is_in_step
    invariant @chip.registers.feeds == feeds_after_all(start, writes[..at])

    proof quiet_step_is_safe(self, write)
    @chip.write(write)
  }

  proof part_of_routing_is_separated(self, @chip.registers.feeds)
  @chip.confirm_separated()
  @unfinished = none
  @replugged = 0
  @is_settled = true
  mutes + writes
}

fn Driver.drop_fallbacks(edit self) {
  claim wiring.carries_no_more(@chip.layout, @routing.flow.feeds, old @routing.flow.feeds)
  claim fallbacks_give_way(@chip.layout, @routing.flow.feeds, @standing, @sockets)

  replaced = replaced_fallbacks(@standing, @chip.layout, @sockets)
  @routing.drop_routes(@chip.layout, replaced, @chip.registers.feeds)
}

// A headset that's played more quietly than the last one is too loud until it's muted, so that
// comes before any other write.
fn Driver.mute_loud_earphones(edit self) -> List<Write> {
  proved require not @is_settled and @chip.is_in_step
  claim if succeeds { @chip.is_in_step }

  var writes = List<Write>()
  for earphone in members(@sockets.too_loud) {
    feeds = @chip.registers.feeds
    if safety.upstream(feeds, only(earphone)) & @chip.layout.sources == 0 { continue }

    write = Write.mute(earphone, lowest(feeds[earphone]))
    @chip.write(write)
    writes.push(write)
  }

  @sockets.too_loud = 0
  writes
}

proof fn part_of_routing_is_separated(driver: Driver, feeds: Feeds) {
  require plays_part_of(feeds, driver.routing.flow.feeds, driver.chip.layout.outputs)
  claim carries_only(driver.chip.layout, feeds, driver.standing)
  claim safety.is_separated(feeds, driver.chip.separate)

  prove every output: Node {
    safety.upstream(feeds, only(output)) & driver.chip.separate[output] == 0
  } by {
    prove sets.are_apart(safety.upstream(feeds, only(output)), driver.chip.separate[output])
  }
}

proof fn quiet_step_is_safe(driver: Driver, write: Write) {
  spec record = driver.chip

  require is_quiet_step(
    driver.chip.layout, driver.chip.registers.feeds, driver.routing.flow.feeds, write,
  )

  claim safety.is_safe(record.registers.feeds, record.layout.outputs, record.separate, write)

  if write is :unmute(_, _) | :select(_, _) {
    part_of_routing_is_separated(driver, feeds_after(record.registers.feeds, write))
  }
}
