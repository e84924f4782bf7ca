// Picks the route to name when a search can't place the essential ones. Nothing else picks one: a
// route with no path, or that's too loud, fails its own first look, and is simply named.
//
// It starts with a guess, from where the search was stuck. If the search gave up, nothing more can
// be known, and the guess is named. But in a conflict the guess may have no part, since a shared
// mixer also joins routes that the search hasn't got to yet. So experiments then search again with
// less, to see what the conflict needs. They have the last word, and the guess only breaks ties.

part of search

// `stuck` is how the search for the essential ones among these routes has just ended.
fn Search.blame(edit self, stuck: Unplaced, routes: [Route], limit: Size) -> Route {
  proved require @steps_taken <= limit
  claim @steps_taken <= limit and tries() == @steps_taken - old @steps_taken
  claim terminates

  if stuck.obstacle is not :conflict { return @nearest_change(stuck.route, routes) }

  guess = @nearest_change(@newcomer() else stuck.route, routes)
  whole = Experiment {
    required: @routes,
    optional: routes.filter(route => route.priority is not none),
  }

  @part_of_conflict(whole, guess, limit)
}

// The route at which the last run was stuck, if that's new. If it's playing, the likely cause is
// the last new one to be moved ahead of it, which is the nearest to the front.
fn Search.newcomer(self) -> Route? {
  stuck = @routes[@furthest]
  if @is_new(stuck) { return stuck }
  try @routes[..@furthest].first_where(route => @is_new(route))
}

// The wires of the essential routes that aren't changing can also join one whose volume is. If that
// can't be balanced, the search is stuck before it gets to it. This picks the nearest such route,
// or else the one that was stuck.
fn Search.nearest_change(self, stuck: Route, routes: [Route]) -> Route {
  was = @current.routing_of(stuck)
  if not was.plays(stuck) { return stuck }

  essential = routes.filter(route => route.priority is none)
  var wires: Feeds = [0; max_nodes]
  for route in essential.filter(route => was.plays(route)) {
    path = was.path(route)
    for node in members(path) { wires[node] |= was.flow.feeds[node] & path }
  }

  tied = essential.filter(
    route => not was.plays(route) and has(upstream(wires, only(route.output)), route.source)
  )

  tied.max_by(route => (was.path(route) & was.path(stuck)).count_ones()) else stuck
}

// A list to search for. The required routes have to be placed. The optional ones needn't be, but
// may come along on a shared mixer, at their own volumes.
data Experiment { required: List<Route>, optional: List<Route> }

// Keeps the routes that have both of their ends in the set.
fn Experiment.among(self, ends: u64) -> Experiment {
  Experiment { required: among(@required, ends), optional: among(@optional, ends) }
}

fn among(routes: [Route], ends: u64) -> List<Route> {
  routes.filter(route => has(ends, route.source) and has(ends, route.output))
}

// A required route becomes optional, at this volume.
fn Experiment.excusing(self, route: Route, attenuation: u16) -> Experiment {
  Experiment {
    required: @required.filter(other => other != route),
    optional: @optional + [Route { ..route, attenuation }],
  }
}

// Each required route that's chosen goes back to its old volume, or becomes optional if it's new.
fn Experiment.putting_back(self, current: Current, is_chosen: fn(Route) -> Bool) -> Experiment {
  var required = List<Route>(), optional = copy @optional
  for route in @required {
    was = current.routing_of(route)
    if not is_chosen(route) {
      required.push(route)
    } else if was.joins(route) {
      required.push(Route { ..route, attenuation: u16(was.attenuation(route)) })
    } else {
      optional.push(route)
    }
  }

  Experiment { required, optional }
}

// Of the routes that have a part in the conflict, this prefers those that are new or have a new
// volume, and then the `guess`. If the steps run out, it goes by that preference alone.
fn Search.part_of_conflict(edit self, whole: Experiment, guess: Route, limit: Size) -> Route {
  proved require @are_on_chip(whole.required) and @steps_taken <= limit
  claim @steps_taken <= limit and tries() == @steps_taken - old @steps_taken
  claim terminates

  core = @narrow(whole, guess, limit)

  // Of two that don't fit together, the later is named.
  suspects = core.required.reversed().sorted_by(route => route != guess)
  changed = suspects.filter(route => not @current.routing_of(route).plays(route))
  if @first_to_put_back(changed, core, whole, limit) is some(route) { return route }
  if @first_to_give_way(changed, core, limit) is some(route) { return route }

  // One that's playing as asked is only named if the trouble is none of those changes.
  as_before = core.putting_back(@current, _ => true)
  if changed.is_empty() or @try_alone(as_before, limit) is some(:conflict) {
    unchanged = suspects.filter(route => not changed.has(route))
    if @first_to_give_way(unchanged, core, limit) is some(route) { return route }
  }

  changed.first() else suspects[0]
}

// Returns the routes between as few sources and outputs as are still in conflict. Taking out all of
// an end's routes never makes a list harder to meet, though taking out a single route can.
fn Search.narrow(edit self, whole: Experiment, guess: Route, limit: Size) -> Experiment {
  proved require @are_on_chip(whole.required) and @steps_taken <= limit
  claim @are_on_chip(result.required)
  claim @steps_taken <= limit and tries() == @steps_taken - old @steps_taken
  claim terminates

  // A conflict is usually quick to show once the guess and its neighbors are at the front.
  guessed = end_nodes([guess])
  nearest_first = Experiment {
    ..whole,
    required: whole.required.sorted_by(route => -(end_nodes([route]) & guessed).count_ones()),
  }

  // The guess's own ends are the last to be taken out.
  var ends = end_nodes(@routes[..@furthest + 1])
  for group in [ends & ~guessed, ends & guessed] {
    for end in members(group) {
      if @try_alone(nearest_first.among(ends & ~only(end)), limit) is some(:conflict) {
        ends &= ~only(end)
      }
    }
  }

  whole.among(ends)
}

fn end_nodes(routes: [Route]) -> u64 {
  var ends: u64 = 0
  for route in routes { ends |= only(route.source) | only(route.output) }
  ends
}

// Returns a route whose change alone keeps the `core` from fitting. A new volume can be in that
// conflict only because of another, so one that keeps the `whole` list from fitting is preferred.
fn Search.first_to_put_back(
  edit self,
  changed: [Route],
  core: Experiment,
  whole: Experiment,
  limit: Size,
) -> Route? {
  proved require @are_on_chip(core.required) and @are_on_chip(whole.required)
  proved require @steps_taken <= limit
  claim @steps_taken <= limit and tries() == @steps_taken - old @steps_taken
  claim terminates

  var first: Route? = none
  for route in changed {
    if @try_alone(core.putting_back(@current, each => each == route), limit) is not none {
      continue
    }

    is_new = not @current.routing_of(route).joins(route)
    if is_new or @try_alone(whole.putting_back(@current, each => each == route), limit) is none {
      return route
    }

    first = first else route
  }

  first
}

// Returns a route that lets the others fit, if it may be left out or have any volume.
fn Search.first_to_give_way(edit self, suspects: [Route], core: Experiment, limit: Size) -> Route? {
  proved require @are_on_chip(core.required) and @steps_taken <= limit
  claim @steps_taken <= limit and tries() == @steps_taken - old @steps_taken
  claim terminates

  for route in suspects {
    invariant @steps_taken <= limit and tries() == @steps_taken - old @steps_taken

    if @steps_taken == limit { return none }
    @steps_taken += 1
    for attenuation in 0..Int(@survey(route).ranges[route.output]) + 1 {
      obstacle = @try_alone(core.excusing(route, u16(attenuation)), limit) else return route
      if obstacle is :gave_up { return none }
    }
  }

  none
}

// Searches as if these were the only routes, with half of the steps that are left.
fn Search.try_alone(edit self, take experiment: Experiment, limit: Size) -> Obstacle? {
  proved require @are_on_chip(experiment.required) and @steps_taken <= limit
  claim @steps_taken <= limit and tries() == @steps_taken - old @steps_taken
  claim terminates

  demand = Demand(experiment.required + experiment.optional)
  var search = Search(@layout, demand, experiment.required, @current)
  obstacle = search.run_in_rounds((limit - @steps_taken) / 2)
  @steps_taken += search.steps_taken
  obstacle
}
