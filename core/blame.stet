// Finds a route that has a part in a conflict.
//
// The route at which a search is stuck may have none, since a shared mixer also joins routes that
// the search hasn't got to yet. So this searches again with less, to see what the conflict needs.

part of search

// The search has just ended in a conflict. Of the routes that have a part in it, this prefers those
// that are new or have a new volume, and then the `guess`.
fn Search.blame(edit self, guess: Route, routes: [Route], limit: Size) -> Route {
  proved require @are_on_chip(routes) and @steps_taken <= limit
  claim @steps_taken <= limit and tries() == @steps_taken - old @steps_taken
  claim terminates

  whole = @routes + routes.filter(route => route.priority is not none)
  core = @narrow(whole, guess, limit)

  // Of two that don't fit together, the later is named.
  essential =
    core.filter(route => route.priority is none).reversed().sorted_by(route => route != guess)
  changed = essential.filter(route => not @current.routing_of(route).plays(route))
  if @first_to_put_back(changed, core, whole, limit) is some(route) { return route }
  if @first_to_give_way(changed, core, limit) is some(route) { return route }

  // One that's playing as asked is only named if the trouble is none of those changes.
  as_before = core.map(route => put_back(route, @current))
  if changed.is_empty() or @try_alone(as_before, limit) is some(:conflict) {
    unchanged = essential.filter(route => not changed.has(route))
    if @first_to_give_way(unchanged, core, limit) is some(route) { return route }
  }

  changed.first() else essential[0]
}

// An essential route at its old volume. If it's new, any priority says that it needn't be placed.
fn put_back(route: Route, current: Current) -> Route {
  was = current.routing_of(route)
  if route.priority is not none or not was.joins(route) { return Route { ..route, priority: 1 } }
  Route { ..route, attenuation: u16(was.attenuation(route)) }
}

// Returns the routes between as few sources and outputs as are still in conflict. Taking out all of
// an end's routes never makes a list harder to meet, though taking out a single route can.
fn Search.narrow(edit self, whole: [Route], guess: Route, limit: Size) -> List<Route> {
  proved require @are_on_chip(whole) and @steps_taken <= limit
  claim @are_on_chip(result)
  claim @steps_taken <= limit and tries() == @steps_taken - old @steps_taken
  claim terminates

  // A conflict is usually quick to show once the guess and its neighbors are at the front.
  guessed = ends_of([guess])
  nearest_first = whole.sorted_by(route => -(ends_of([route]) & guessed).count_ones())
  var ends = ends_of(@routes[..@furthest + 1])
  for end in members(ends).list().sorted_by(end => has(guessed, end)) {
    if @try_alone(among(nearest_first, ends & ~only(end)), limit) is some(:conflict) {
      ends &= ~only(end)
    }
  }

  among(whole, ends)
}

fn ends_of(routes: [Route]) -> u64 {
  var ends: u64 = 0
  for route in routes { ends |= only(route.source) | only(route.output) }
  ends
}

fn among(routes: [Route], ends: u64) -> List<Route> {
  routes.filter(route => has(ends, route.source) and has(ends, route.output))
}

// Returns a route whose change alone keeps the `core` from fitting. A new volume can be in that
// conflict only because of another, so one that keeps the `whole` list from fitting is preferred.
fn Search.first_to_put_back(
  edit self,
  changed: [Route],
  core: [Route],
  whole: [Route],
  limit: Size,
) -> Route? {
  proved require @are_on_chip(core) and @are_on_chip(whole) and @steps_taken <= limit
  claim @steps_taken <= limit and tries() == @steps_taken - old @steps_taken
  claim terminates

  var first: Route? = none
  for route in changed {
    before = put_back(route, @current)
    if @try_alone(replacing(core, route, before), limit) is not none { continue }
    if before.priority is not none or @try_alone(replacing(whole, route, before), limit) is none {
      return route
    }

    first = first else route
  }

  first
}

// Returns a route that lets the others fit, if it may be left out or have any volume.
fn Search.first_to_give_way(edit self, suspects: [Route], core: [Route], limit: Size) -> Route? {
  proved require @are_on_chip(core) and @steps_taken <= limit
  claim @steps_taken <= limit and tries() == @steps_taken - old @steps_taken
  claim terminates

  for route in suspects {
    invariant @steps_taken <= limit and tries() == @steps_taken - old @steps_taken

    if @steps_taken == limit { return none }
    @steps_taken += 1
    for attenuation in 0..Int(@survey(route).ranges[route.output]) + 1 {
      optional = Route { ..route, attenuation: u16(attenuation), priority: 1 }
      obstacle = @try_alone(replacing(core, route, optional), limit) else return route
      if obstacle is :gave_up { return none }
    }
  }

  none
}

fn replacing(routes: [Route], route: Route, other: Route) -> List<Route> {
  routes.map(each => if each == route { other } else { each })
}

// Searches for the essential ones as if these were the only routes, with half of the steps left.
fn Search.try_alone(edit self, routes: [Route], limit: Size) -> Obstacle? {
  proved require @are_on_chip(routes) and @steps_taken <= limit
  claim @steps_taken <= limit and tries() == @steps_taken - old @steps_taken
  claim terminates

  demand = Demand(routes)
  var trial = Search(@layout, demand, routes.filter(route => route.priority is none), @current)
  obstacle = trial.run_in_rounds((limit - @steps_taken) / 2)
  @steps_taken += trial.steps_taken
  obstacle
}
