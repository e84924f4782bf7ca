// Adds the routes that have priorities, once the essential ones are placed.
//
// The demand has every route, so a search for some of them may bring others along on a shared
// mixer. A search that ends in a conflict has therefore ruled out every valid routing that has the
// routes it was given. Between searches, the flow is a valid routing for the routes that have had
// their turn and play. It also has the later ones that can stay where they are, so that a new route
// looks for room beside them before it takes theirs.

part of search

// Enough to place this many routes without much backtracking.
fn short_run(routes: Size) -> Size { 100 + 10 * routes }

// Essential routes have the lowest rank, and go first.
fn rank(route: Route) -> Int {
  if route.priority is some(priority) { 256 - priority } else { 0 }
}

spec fn Search.are_on_chip(self, routes: [Route]) -> Bool {
  every route in routes { are_ends(@layout, route.source, route.output) }
}

spec fn Search.is_ready(self, routes: [Route], limit: Size) -> Bool {
  @is_whole() and @are_on_chip(routes) and @steps_taken <= limit
}

// The flow has the essential routes, unless they can't all be had. This adds what it can of the
// others, and returns the rest.
fn Search.place_in_turn(edit self, ranked: [Route], limit: Size) -> List<Held> {
  proved require @is_ready(ranked, limit)
  claim @is_whole() and @steps_taken <= limit
  claim tries() == @steps_taken - old @steps_taken
  claim terminates

  @make_way_for_playing(ranked, limit)

  // Each of these may use all that it's given, so it's given only part of what's left.
  refused = @admit_all(ranked, @limit_keeping_a_quarter(limit))
  has_conflict = refused.any(held => held.obstacle is :conflict)
  moving_limit = if has_conflict { @limit_keeping_a_quarter(limit) } else { limit }
  @move_least(playing_first(ranked, @current), moving_limit)
  @restore_all(ranked)

  // One that was given up on may have come along with a later one.
  refused.filter(held => not @joins(held.route))
}

fn Search.limit_keeping_a_quarter(self, limit: Size) -> Size { limit - (limit - @steps_taken) / 4 }

// The essential routes were placed with no regard for the others. If they've taken a playing one's
// path, this tries to place them beside it instead.
fn Search.make_way_for_playing(edit self, ranked: [Route], limit: Size) {
  proved require @is_ready(ranked, limit)
  claim @is_whole() and @steps_taken <= limit
  claim tries() == @steps_taken - old @steps_taken
  claim terminates

  @restore_all(ranked)
  if not ranked.any(route => not @is_new(route) and @has_moved(route)) { return }

  found = copy @flow
  @flow = Flow.new()
  proof wiring.silence_is_on_course(@layout, @demand, @flow)
  @restore_all(ranked)
  if not @add_beside(ranked.filter(route => route.priority is none), limit) { @flow = found }
}

fn Search.restore_all(edit self, routes: [Route]) {
  proved require @is_whole() and @are_on_chip(routes)
  claim @is_whole()

  Current { heard, last } = @current
  for route in routes { @restore(route, heard.flow) }
  for route in routes {
    if last.path(route) != heard.path(route) { @restore(route, last.flow) }
  }
}

// Puts a route that isn't placed on its old path, if that fits beside the flow as it is. There's no
// choice to try, so this takes no steps, and works when none are left.
fn Search.restore(edit self, route: Route, old_flow: Flow) {
  proved require @is_whole() and are_ends(@layout, route.source, route.output)
  claim @is_whole()

  if @joins(route) or not old_flow.joins(route.source, route.output) { return }

  found = copy @flow
  if not @follow_old_path(route, old_flow) or not can_balance(@layout, @flow, @demand) {
    @flow = found
  }
}

// Adds the wires of the route's old path, from its output back. It returns false at one that it
// can't have.
fn Search.follow_old_path(edit self, route: Route, old_flow: Flow) -> Bool {
  proved require @is_whole() and are_ends(@layout, route.source, route.output)
  claim if result { @is_whole() }
  claim terminates

  path = old_flow.path(route.source, route.output)
  var node = route.output
  proof wiring.walk_can_start(@layout, @demand, @flow, node)
  while not @flow.joins(route.source, node) {
    // As in `extend`, this node is the only loose end.
    invariant reaches_an_output(@layout, @flow, node) and is_fed(@layout, @flow.feeds, only(node))
    decreases node

    inputs = @choices(node) & old_flow.feeds[node] & path
    if inputs == 0 { return false }

    input = lowest(inputs)
    if has(@flow.feeds[node], input) {
      proof wiring.old_wire_leads_on(@layout, @demand, @flow, input, node)
    } else {
      if not @may_connect(input, node) { return false }
      spec was = @flow
      @flow.toggle(input, node)
      proof wiring.new_wire_stays_on_course(@layout, @demand, was, @flow, input, node)
    }

    node = input
  }

  proof wiring.joined_node_is_fed(@layout, @demand, @flow, route.source, node)
  true
}

// Makes a short search for the routes that moves no other. If it fails, the flow is as it was.
fn Search.add_beside(edit self, take routes: List<Route>, limit: Size) -> Bool {
  proved require @is_ready(routes, limit)
  claim @is_whole() and @steps_taken <= limit
  claim tries() == @steps_taken - old @steps_taken
  claim terminates

  found = copy @flow
  @routes = routes
  if @run_from(found, min(short_run(@routes.size), limit - @steps_taken)) is none { return true }
  @flow = found
  false
}

// Gives each route its turn, after the essential ones that are placed, and returns those that were
// refused.
fn Search.admit_all(edit self, ranked: [Route], limit: Size) -> List<Held> {
  proved require @is_ready(ranked, limit)
  claim @is_whole() and @steps_taken <= limit
  claim tries() == @steps_taken - old @steps_taken
  claim terminates

  first = ranked.find_where(route => route.priority is not none or not @joins(route)) else return []
  var shares = Shares.new(limit - @steps_taken, ranked.size - first), held = List<Held>()
  for at in first..ranked.size {
    invariant tries() == @steps_taken - old @steps_taken and @steps_taken <= limit

    allowed = shares.next(limit - @steps_taken)
    if @admit(ranked, at, @steps_taken + allowed) is some(obstacle) {
      held.push(Held { route: ranked[at], obstacle })
    }
  }

  held
}

// Shares steps among searches that run in turn, so that hard ones can't use up those of the rest.
// Half are divided equally, and each search may also take half of the steps that nobody owns.
type Shares { own: Size, searches: Size }

fn Shares.new(steps: Size, searches: Size) -> Shares {
  Shares { own: if searches == 0 { 0 } else { steps / 2 / searches }, searches }
}

// How many of the steps that are left the next search may take.
fn Shares.next(edit self, left: Size) -> Size {
  require @searches > 0 and @own * @searches <= left

  // It gets its own steps, and leaves those of the searches behind it.
  claim @own <= result <= left - @own * @searches

  @searches -= 1
  if @searches == 0 { return left }
  @own + (left - @own * (@searches + 1)) / 2
}

// Returns none if the route now plays. Most routes fit without moving any other.
fn Search.admit(edit self, ranked: [Route], at: Size, limit: Size) -> Obstacle? {
  proved require @is_ready(ranked, limit)
  claim @is_whole() and @steps_taken <= limit
  claim tries() == @steps_taken - old @steps_taken
  claim terminates

  route = ranked[at]
  if @joins(route) or @add_beside([route], limit) { return none }

  ahead = ranked[..at].filter(other => @joins(other))
  obstacle = @fit(route, ahead, limit)
  if obstacle is none { @restore_all(ranked) }
  obstacle
}

// Looks for a routing that has the route and the others, which are playing. If it finds none, the
// flow is as it was.
//
// A conflict is usually among a few routes, and is quick to show once they're at the front. So the
// route goes first, and then those that are in its way.
fn Search.fit(edit self, route: Route, others: [Route], limit: Size) -> Obstacle? {
  proved require @is_ready(others, limit)
  proved require are_ends(@layout, route.source, route.output)
  claim @is_whole() and @steps_taken <= limit
  claim tries() == @steps_taken - old @steps_taken
  claim terminates

  way = upstream(@layout.inputs, only(route.output)) & ~@layout.sources
  @routes = others.sorted_by(other => @flow.path(other.source, other.output) & way == 0)
  @routes.insert(0, route)

  found = copy @flow
  @guide = copy found
  obstacle = @run_in_rounds(limit - @steps_taken)
  @guide = Flow.new()
  if obstacle is not none { @flow = found }
  obstacle
}

// Each run that's stuck moves that route to the front, and the next has a quarter more steps.
fn Search.run_in_rounds(edit self, allowance: Size) -> Obstacle? {
  claim if result is none { @is_whole() }
  claim tries() == @steps_taken - old @steps_taken
  claim @steps_taken <= old @steps_taken + allowance
  claim terminates

  var left = allowance, steps = short_run(@routes.size)
  while steps < left {
    // The steps that are left never take it past its allowance.
    invariant @steps_taken + left <= old @steps_taken + allowance and steps > 0
    decreases left

    obstacle = try @run(steps)
    if obstacle is :conflict { return obstacle }

    stuck = @routes.remove(@furthest)
    @routes.insert(0, stuck)
    left -= steps
    steps += steps / 4
  }

  @run(left)
}

// The searches so far may have moved a route to make room for one that was later left out, or when
// there was another way. Now that it's known which routes play, they're placed as essential ones
// would be.
fn Search.move_least(edit self, in_order: [Route], limit: Size) {
  proved require @is_ready(in_order, limit)
  claim @is_whole() and @steps_taken <= limit
  claim tries() == @steps_taken - old @steps_taken
  claim terminates

  @routes = in_order.filter(route => @joins(route))
  if not @routes.any(route => not @is_new(route) and @has_moved(route)) { return }

  // If this run fails, the flow is still the one from those searches, whose moves prove nothing.
  @may_move_needlessly = not @run_again(limit - (limit - @steps_taken) / 2)
  @spare_bystanders(@routes.count(route => not @is_new(route)), limit)
}

// Names the rival of each conflict that there are steps for.
fn Search.with_rivals(
  edit self,
  take held: List<Held>,
  ranked: [Route],
  limit: Size,
) -> List<Held> {
  proved require @is_ready(ranked, limit)
  claim @is_whole() and @steps_taken <= limit
  claim tries() == @steps_taken - old @steps_taken
  claim terminates

  var shares = Shares.new(limit - @steps_taken, held.count(each => each.obstacle is :conflict))
  for edit each in held {
    if each.obstacle is not :conflict { continue }

    at = ranked.find(each.route) else panic("a held route is ranked")
    ahead = ranked[..at].filter(other => @joins(other))
    each.rival = @find_rival(ranked[at], ahead, @steps_taken + shares.next(limit - @steps_taken))
  }

  held
}

// Returns the first of the routes `ahead` at which this one stops fitting, or none if the steps run
// out. The route has to fit alone, and not with all of them. The flow stays as it is.
fn Search.find_rival(edit self, route: Route, ahead: [Route], limit: Size) -> Route? {
  proved require @is_ready(ahead, limit)
  proved require are_ends(@layout, route.source, route.output)
  claim @is_whole() and @steps_taken <= limit
  claim tries() == @steps_taken - old @steps_taken
  claim terminates

  found = copy @flow

  // The route doesn't fit with those up to and including the suspect.
  var suspect = ahead.size - 1
  while suspect > 0 {
    decreases suspect

    obstacle = @fit(route, ahead[..suspect], limit)
    @flow = copy found
    if obstacle is none { break }
    if obstacle is not some(:conflict) { return none }

    // The search never got to the other routes, so the conflict is among these.
    involved = Demand(@routes[..@furthest + 1])
    suspect = ahead[..suspect].find_last_where(
      other => has(involved.sources_of[other.output], other.source)
    ) else panic("a route that passed its first look fits alone")
  }

  ahead[suspect]
}
