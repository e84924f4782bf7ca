// Decides which routing a call aims for, once it has inspected the board. Nothing here uses the
// link or changes the driver. `last` is the last routing that was made for the standing requests.

import ./backlog { Change }
import ./board { Board }
import ./demand { Route }
import ./layout { are_ends }
import ./requests { Request, are_allowed, is_requested, routes_for }
import ./routing { Current, Held, Routing }
import ./search { Unplaced, is_within }
import ./wiring { is_complete }

// The chip can be set to the last routing, and to that of a change that was cut short.
pub spec fn can_plan(board: Board, last: Routing) -> Bool {
  is_complete(board.layout(), last.flow.feeds)
    and if board.backlog.unfinished is some(change) {
      is_within(board.layout(), change.routing, change.routes)
    }
}

// The chip may be set to the routing, which starts no route that a failed list has ended.
pub spec fn suits_standing(board: Board, routing: Routing, standing: [Request]) -> Bool {
  board.may_play(routing, standing)
    and board.backlog.withdrawals.stay_silent(board.layout(), routing.flow.feeds)
}

spec fn may_start(board: Board, routes: [Route], standing: [Request]) -> Bool {
  every route in routes {
    is_requested(standing, route.source, route.output)
      and not board.backlog.withdrawals.has_ended(route)
  }
}

// Routes a new list, which may start any route that's due.
pub fn for_new_list(board: Board, last: Routing, wanted: [Request], edit steps: Size) -> Change
    fails Unplaced {
  proved require can_plan(board, last) and are_allowed(wanted, board.layout(), board.chip.separate)
  claim if succeeds { is_within(board.layout(), result.routing, result.routes) }
  claim if succeeds { board.may_play(result.routing, wanted) }

  find(board, last, routes_for(wanted, board.layout(), board.sockets), edit steps)
}

// Routes the standing requests.
pub fn for_standing(board: Board, last: Routing, standing: [Request], edit steps: Size) -> Change
    fails Unplaced {
  proved require can_plan(board, last) and board.may_play(last, standing)
  claim if succeeds { is_within(board.layout(), result.routing, result.routes) }
  claim if succeeds { suits_standing(board, result.routing, standing) }

  var change = find(board, last, standing_routes(board, standing), edit steps)
  loop {
    invariant may_start(board, change.routes, standing)

    ending = board.backlog.withdrawals.restarted_by(change.routing, change.routes, board.heard())
    if ending.is_empty() { return change }

    routes = change.routes.filter(route => not ending.has(route))
    change = find(board, last, routes, edit steps) catch e {
      if e.obstacle is not :gave_up or not change.routing.can_drop_alone(board.layout(), ending) {
        fail e
      }

      // The answer so far will do, but what's held might have fitted.
      var routing = copy change.routing
      routing.drop_routes(board.layout(), ending, board.feeds())
      routing.held = routing.held.map(held => if held.obstacle is :conflict {
        Held { route: held.route, obstacle: :gave_up }
      } else {
        held
      })

      return Change { routes, routing }
    }
  }
}

// The routing for a call that has no new one, as after a refused list. That's the last routing if
// the chip has it.
pub fn for_old_routes(board: Board, last: Routing, standing: [Request], steps: Size) -> Routing {
  proved require board.may_play(last, standing)
  claim suits_standing(board, result, standing)

  var routing = copy last
  if board.heard().flow == last.flow
      and board.backlog.withdrawals.are_silent_in(board.layout(), last.flow.feeds) {
    return routing
  }

  board.drop_fallbacks(edit routing, standing)
  salvage(board, routing, standing, steps)
}

// Goes on with the routes that are heard or in the last routing, if they're still asked for, and
// leaves them where they're heard if it can.
fn salvage(board: Board, last: Routing, standing: [Request], take steps: Size) -> Routing {
  proved require board.may_play(last, standing)
  claim suits_standing(board, result, standing)

  // A fallback that's still heard takes the same routes with it as at any other time.
  var heard = board.heard()
  board.drop_fallbacks(edit heard, standing)

  var routes =
    standing_routes(board, standing).filter(route => heard.joins(route) or last.joins(route))
  current = starting_point(board, last)
  loop {
    invariant may_start(board, routes, standing)

    var kept = search.keep(board.layout(), routes, current, edit steps)
    ending = board.backlog.withdrawals.restarted_by(kept, routes, current.heard)
    if ending.is_empty() {
      // The reasons for holding routes only stand while the same ones play.
      due = routes_for(standing, board.layout(), board.sockets)
      if due.all(route => kept.joins(route) == last.joins(route)) { kept.held = last.held }
      return kept
    }

    routes.retain(route => not ending.has(route))
  }
}

// The routes that the standing requests call for, apart from those that a failed list has ended.
fn standing_routes(board: Board, standing: [Request]) -> List<Route> {
  claim may_start(board, result, standing)

  routes_for(standing, board.layout(), board.sockets)
    .filter(route => not board.backlog.withdrawals.has_ended(route))
}

// A change that was cut short is taken up as it is, since a search that starts from half of it
// might run out of steps.
fn find(board: Board, last: Routing, routes: [Route], edit steps: Size) -> Change fails Unplaced {
  proved require can_plan(board, last)
  proved require every route in routes { are_ends(board.layout(), route.source, route.output) }
  claim if succeeds {
    result.routes == routes and is_within(board.layout(), result.routing, routes)
  }

  if board.backlog.unfinished is some(change) and change.routes == routes { return change }
  routing = search.find(board.layout(), routes, starting_point(board, last), edit steps)
  Change { routes: copy routes, routing }
}

fn starting_point(board: Board, take last: Routing) -> Current {
  proved require is_complete(board.layout(), last.flow.feeds)

  last.drop_routes(board.layout(), board.backlog.withdrawals.ended_routes(), board.feeds())
  Current { heard: board.heard(), last }
}
