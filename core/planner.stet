// Decides which routing a call aims for, once it has inspected the board. Nothing here uses the
// link or changes the driver.

import ./backlog { Change }
import ./board { Board }
import ./demand { Route }
import ./layout { are_ends }
import ./pairs { Pair, list_pairs }
import ./requests { Request, are_allowed, is_requested, routes_for }
import ./routing { Current, Held, Routing }
import ./search { Unplaced, is_within }
import ./wiring { is_complete }

pub type Planner {
  board: read Board,

  // The requests that were last accepted, and the last routing that was made for them.
  standing: [Request],
  last: read Routing,

  // Where each search starts from.
  current: Current,
}
  claim is_complete(@board.layout(), @current.heard.flow.feeds)
  claim @board.may_play(@last, @standing) and @board.can_resume()

pub fn Planner.new(board: Board, standing: [Request], last: Routing) -> Planner {
  proved require board.may_play(last, standing) and board.can_resume()

  var unended = copy last
  unended.drop_routes(board.layout(), list_pairs(board.backlog.withdrawals.ended), board.feeds())
  Planner { board, standing, last, current: Current { heard: board.heard(), last: unended } }
}

// The chip may be set to the routing, which has no route that a failed list has ended.
pub spec fn Planner.suits_standing(self, routing: Routing) -> Bool {
  @board.may_play(routing, @standing)
    and @board.backlog.withdrawals.stay_silent(@board.layout(), routing.flow.feeds)
}

spec fn Planner.may_start(self, routes: [Route]) -> Bool {
  every route in routes {
    is_requested(@standing, route.source, route.output)
      and not @board.backlog.withdrawals.has_ended(route)
  }
}

spec fn Planner.may_make(self, change: Change) -> Bool {
  @may_start(change.routes) and is_within(@board.layout(), change.routing, change.routes)
}

// Routes a new list, which may start any route that's due.
pub fn Planner.for_new_list(self, wanted: [Request], edit steps: Size) -> Change fails Unplaced {
  proved require are_allowed(wanted, @board.layout(), @board.chip.separate)
  claim if succeeds { is_within(@board.layout(), result.routing, result.routes) }
  claim if succeeds { @board.may_play(result.routing, wanted) }

  @find(routes_for(wanted, @board.layout(), @board.sockets), edit steps)
}

// Routes the standing requests.
pub fn Planner.for_standing(self, edit steps: Size) -> Change fails Unplaced {
  claim if succeeds { is_within(@board.layout(), result.routing, result.routes) }
  claim if succeeds { @suits_standing(result.routing) }

  first = @find(@standing_routes(), edit steps)
  @end_restarts(first, Planner.find_without, edit steps)
}

// The routing for a call that has no new one, as after a refused list. That's the last routing if
// the chip has it.
pub fn Planner.for_old_routes(self, steps: Size) -> Routing {
  claim @suits_standing(result)

  var last = copy @last
  if @current.heard.flow == last.flow
      and @board.backlog.withdrawals.are_silent_in(@board.layout(), last.flow.feeds) {
    return last
  }

  @board.drop_fallbacks(edit last, @standing)
  Planner(@board, @standing, last).salvage(steps)
}

// Goes on with the routes that are heard or in the last routing, if they're still asked for, and
// leaves them where they're heard if it can.
fn Planner.salvage(self, take steps: Size) -> Routing {
  claim @suits_standing(result)

  // A fallback that's still heard takes the same routes with it as at any other time.
  var heard = copy @current.heard
  @board.drop_fallbacks(edit heard, @standing)

  routes = @standing_routes().filter(route => heard.joins(route) or @last.joins(route))
  first = @keep(routes, edit steps)
  var kept = @end_restarts(first, Planner.keep_without, edit steps).routing

  // The reasons for holding routes only stand while the same ones play.
  due = routes_for(@standing, @board.layout(), @board.sockets)
  if due.all(route => kept.joins(route) == @last.joins(route)) { kept.held = @last.held }
  kept
}

// A route that a failed list left out ends if the change would move it, since that would start it
// again. `replan` then routes the rest without those that are ending, which may move more of them.
fn Planner.end_restarts<E>(
  self,
  take change: Change,
  replan: fn(Planner, Change, [Pair], edit Size) -> Change fails E,
  edit steps: Size,
) -> Change fails E {
  proved require @may_make(change)
  claim if succeeds { @may_make(result) }

  loop {
    ending = @board.backlog.withdrawals.restarted_by(change.routing, change.routes, @current.heard)
    if ending.is_empty() { return change }
    change = replan(self, change, ending, edit steps)
  }
}

// Searches again for a change's routes, apart from those that are ending. If the steps run out, the
// answer so far will do, so long as those can be taken out of it alone.
fn Planner.find_without(self, change: Change, ending: [Pair], edit steps: Size) -> Change
    fails Unplaced {
  proved require @may_make(change)
  claim if succeeds { @may_make(result) }

  routes = without(change.routes, ending)
  @find(routes, edit steps) catch e {
    if e.obstacle is not :gave_up or not change.routing.can_drop_alone(@board.layout(), ending) {
      fail e
    }

    var routing = copy change.routing
    routing.drop_routes(@board.layout(), ending, @board.feeds())

    // What's held for a conflict might have fitted without them.
    for edit held in routing.held {
      if held.obstacle is :conflict { held = Held { route: held.route, obstacle: :gave_up } }
    }

    Change { routes, routing }
  }
}

fn Planner.keep_without(self, change: Change, ending: [Pair], edit steps: Size) -> Change {
  proved require @may_make(change)
  claim @may_make(result)

  @keep(without(change.routes, ending), edit steps)
}

fn without(routes: [Route], ending: [Pair]) -> List<Route> {
  routes.filter(route => not ending.has(route.ends()))
}

// The routes that the standing requests call for, apart from those that a failed list has ended.
fn Planner.standing_routes(self) -> List<Route> {
  claim @may_start(result)

  routes_for(@standing, @board.layout(), @board.sockets)
    .filter(route => not @board.backlog.withdrawals.has_ended(route))
}

// A change that was cut short is taken up as it is, since a search that starts from half of it
// might run out of steps.
fn Planner.find(self, routes: [Route], edit steps: Size) -> Change fails Unplaced {
  proved require every route in routes { are_ends(@board.layout(), route.source, route.output) }
  claim if succeeds {
    result.routes == routes and is_within(@board.layout(), result.routing, routes)
  }

  if @board.backlog.unfinished is some(change) and change.routes == routes { return change }
  Change {
    routes: copy routes,
    routing: search.find(@board.layout(), routes, @current, edit steps),
  }
}

// Unlike `find` this can't fail, since it leaves out even an essential route that doesn't fit.
fn Planner.keep(self, take routes: List<Route>, edit steps: Size) -> Change {
  proved require @may_start(routes)
  claim @may_make(result)

  Change { routing: search.keep(@board.layout(), routes, @current, edit steps), routes }
}
