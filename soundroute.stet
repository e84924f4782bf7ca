// A driver for the sound chip that CHIP.md describes. It discovers the chip's nodes, finds paths
// for the routes that a program asks for, and changes between routings without a leak or a click.

pub module

import ./core/board { Board }
import ./core/chip { Chip }
import ./core/demand
import ./core/headsets
import ./core/layout { are_ends }
import ./core/link
import ./core/pairs { Pair }
import ./core/planner { Planner }
import ./core/registers
import ./core/requests {
  are_allowed, carries_only, check_all, explain, fallbacks_give_way, reason_for, request_behind,
  request_between, route_for,
}
import ./core/routing { Routing }
import ./core/safety
import ./core/sets { has, only }
import ./core/sockets { Sockets }
import ./core/states
import ./core/wiring { carries }
import ./protocol { Link, Node }

pub type ChipError = link.ChipError
pub type Headset = headsets.Headset
pub type Hold = states.Hold
pub type NodeInfo = layout.NodeInfo
pub type Ohms = headsets.Ohms
pub type Plug = headsets.Plug
pub type Priority = demand.Priority
pub type Reason = requests.Reason
pub type Request = requests.Request
pub type State = states.State
pub type Status = states.Status
pub type Unmet = requests.Unmet
pub type Write = registers.Write

// Every command that changes a setting goes through the check in Chip.write.
claim never uses Link except [link.send]
claim never uses link.send except [link.ask, Chip.write]

pub data Options {
  // The models to recognize. Nothing is routed to or from any other plug.
  headsets: List<Headset> = headsets.common_headsets,

  // The most routes and wires that one call may try. Essential requests have first call on them,
  // and those that a newly opened driver meets with a tenth of this are met whatever is playing.
  max_steps: Size = 50_000,
}

pub type SeparationError = wrong_ends | still_requested(Request)

SeparationError is Shown {
  fn text(self) -> Text {
    match self {
      :wrong_ends => "only one of the chip's sources and one of its outputs can be separate"
      :still_requested(request) => "the request \"{request.name}\" still joins that pair"
    }
  }
}

// A call that fails with a ChipError leaves the chip partway through a change, where separate pairs
// are still apart. Its requests aren't accepted, and making the call again finishes the change.
//
// It can't be copied, since a copy's record of the chip would go stale.
pub unique type Driver {
  board: Board,
  max_steps: Size,

  // The requests that were last accepted, and the last routing that was made for them.
  pub readonly standing: List<Request> = [],
  routing: Routing = Routing {},
}
  // The routing joins only pairs that are requested, and no requested pair is separate.
  claim @board.may_play(@routing, @standing)
  claim @board.can_resume()
  // Once a change is finished, that's true of the chip too.
  claim if @board.is_settled() {
    @board.chip.is_in_step and carries_only(@board.layout(), @board.feeds(), @standing)
  }
  claim if @board.is_settled() { safety.joins_none(@board.feeds(), @board.chip.separate) }
  claim if @board.is_settled() { safety.keeps_separate(@board.feeds(), @board.chip.separate) }
  claim if @board.is_settled() {
    fallbacks_give_way(@board.layout(), @board.feeds(), @standing, @board.sockets)
  }
  claim if @board.is_settled() {
    @board.backlog.withdrawals.stay_silent(@board.layout(), @board.feeds())
  }

// Discovers the chip, and silences whatever it was playing.
pub fn Driver.open(take options: Options = Options {}) -> Driver fails ChipError uses Link {
  claim if succeeds { result.board.is_settled() and result.standing.is_empty() }

  Driver { board: Board.open(options.headsets), max_steps: options.max_steps }
}

// A node's number is its position here.
pub fn Driver.nodes(self) -> [NodeInfo] { @board.layout().nodes }

// What was in the socket of an earphone or a microphone node when it was last measured. It's none
// for any other node.
pub fn Driver.plug(self, node: Node) -> Plug? {
  @board.sockets.plug(try @nodes().get(node)?.socket)
}

// What each standing request is doing, in the list's order.
pub fn Driver.states(self) -> List<Status> uses nothing {
  claim result.size == @standing.size and every i, status in result {
    status.request == @standing[i] and @is_truthful(status.request, status.state)
  }

  @standing.map(request => Status { request, state: @state_of(request) })
}

// The state agrees with the driver's record of the chip and its plugs.
spec fn Driver.is_truthful(self, request: Request, state: State) -> Bool {
  is_heard = carries(@board.layout(), @board.feeds(), request.source, request.output)
  is_due = requests.is_due(request, @board.layout(), @board.sockets)
  match state {
    :unknown => not @board.is_settled()
    :playing => @board.is_settled() and is_heard
    :waiting => @board.is_settled() and not is_heard and not is_due
    :held(_) | :pending => @board.is_settled() and not is_heard and is_due
  }
}

fn Driver.state_of(self, request: Request) -> State {
  claim if are_ends(@board.layout(), request.source, request.output) {
    @is_truthful(request, result)
  }

  if not @board.is_settled() { return :unknown }
  if has(safety.upstream(@board.feeds(), only(request.output)), request.source) { return :playing }

  route = route_for(request, @board.layout(), @board.sockets) else return :waiting
  if @board.backlog.withdrawals.is_left_out(route) { return :pending }

  held = @routing.held.first_where(held => held.route == route) else return :pending
  :held(Hold {
    reason: reason_for(held.obstacle),
    rival: held.rival.map(rival => request_behind(rival, @standing)),
  })
}

// Replaces all of the standing requests with these, and returns the writes that it took. One with a
// priority is held if it doesn't fit. If the essential ones can't all be met, it fails with Unmet,
// and the old ones stand. They go on playing, apart from any that a change of plug has ended. They
// also stand after a ChipError, but those that it left out aren't started until a list succeeds.
pub fn Driver.request(edit self, wanted: [Request]) -> ignorable List<Write> fails ChipError | Unmet
    uses Link {
  claim if succeeds { @standing == wanted and @board.is_settled() }
  claim if fails { @standing == old @standing }
  claim @board.is_settled() or fails ChipError or Sockets.measure never called
  claim @board.chip.separate == old @board.chip.separate

  check_all(wanted, @board.layout(), @board.chip.separate)
  {
    @board.inspect(edit @routing)
    @route_new_list(wanted)
  } catch ChipError(e) {
    @board.backlog.note_list_failed(@standing, wanted)
    fail e
  }
}

// Call this when the chip raises its interrupt. It identifies what has been plugged in or pulled
// out, routes the standing requests to suit, and returns the writes that it took. If the essential
// ones can't all be met, it fails with Unmet. The routes of a headset that has gone then end, as do
// the fallbacks for a contact that's no longer vacant, and the rest play on.
pub fn Driver.handle_interrupt(edit self) -> ignorable List<Write> fails ChipError | Unmet
    uses Link {
  claim @board.is_settled() or fails ChipError
  claim @standing == old @standing and @board.chip.separate == old @board.chip.separate

  @board.inspect(edit @routing)
  @route_standing()
}

// Declares that a source must never reach an output, until `allow` lifts that. It fails if a
// standing request joins them, so withdraw that first.
pub fn Driver.keep_separate(edit self, source: Node, output: Node) fails SeparationError | ChipError
    uses Link {
  claim if succeeds {
    has_bit(@board.chip.separate[output], source)
      and safety.keeps_separate(@board.feeds(), @board.chip.separate)
  }

  claim every node: Node {
    old @board.chip.separate[node] & ~@board.chip.separate[node] == 0
  }

  claim @board.is_settled() or fails ChipError or Sockets.measure never called
  claim @standing == old @standing

  if not are_ends(@board.layout(), source, output) { fail SeparationError.wrong_ends }
  if request_between(@standing, Pair { source, output }) is some(request) {
    fail SeparationError.still_requested(request)
  }

  // A list that failed partway may have joined them. New plugs are left for their interrupt to
  // route, but other routes may only go silent with a fallback if no valid routing is found.
  if not @board.is_settled() {
    @board.inspect(edit @routing)
    if @board.can_drop_fallbacks_alone(@routing, @standing) {
      @keep_old_routes(@max_steps)
    } else {
      _ = @route_standing() catch Unmet(_) {}
    }
  }

  @board.chip.keep_separate(source, output)
}

// Lets a later request join a pair that was declared separate.
pub fn Driver.allow(edit self, source: Node, output: Node) {
  claim safety.lifts_only(old @board.chip.separate, @board.chip.separate, source, output)

  @board.chip.allow(source, output)
}

// The three functions below each settle an inspected board, on one of the planner's routings.

// The list is only accepted once the chip has it.
fn Driver.route_new_list(edit self, wanted: [Request]) -> List<Write> {
  proved require @board.is_inspected()
    and are_allowed(wanted, @board.layout(), @board.chip.separate)
  claim @board.is_settled() or fails ChipError
  claim @standing == if succeeds { wanted } else { old @standing }
  claim @board.chip.separate == old @board.chip.separate

  var steps = @max_steps
  change = @planner().for_new_list(wanted, edit steps) catch e {
    @keep_old_routes(steps)
    fail explain(e, wanted)
  }

  var routing = copy change.routing
  @board.backlog.begin_change(change)
  writes = @board.settle(edit routing, wanted)
  @standing = copy wanted
  @routing = routing
  @board.backlog.note_list_accepted()
  writes
}

// The new routing is kept even if the link then fails, so that any later call finishes it.
fn Driver.route_standing(edit self) -> List<Write> {
  proved require @board.is_inspected()
  claim @board.is_settled() or fails ChipError
  claim @standing == old @standing and @board.chip.separate == old @board.chip.separate

  var steps = @max_steps
  change = @planner().for_standing(edit steps) catch e {
    @keep_old_routes(steps)
    fail explain(e, @standing)
  }

  @routing = copy change.routing
  @board.backlog.begin_change(change)
  @board.settle(edit @routing, @standing)
}

fn Driver.keep_old_routes(edit self, steps: Size) {
  proved require @board.is_inspected()
  claim @board.is_settled() == succeeds

  @routing = @planner().for_old_routes(steps)
  @board.backlog.drop_change()
  _ = @board.settle(edit @routing, @standing)
}

fn Driver.planner(self) -> Planner { Planner(@board, @standing, @routing) }
