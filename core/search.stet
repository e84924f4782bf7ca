// Finds paths for a set of routes, by backtracking within a budget.
//
// A routing is valid if each output gets just the sources that it wants, each by one path and at
// its own volume. The routes are placed one at a time, each by walking back from its output. Part
// of a valid routing never breaks those rules, so a branch is dropped as soon as it does, and no
// routing is missed unless the budget runs out.
//
// Steps are bounded in two ways. A `limit` is on `steps_taken`, which counts all that the search
// has taken so far. An `allowance` is how many more one function may take.

part blame, priorities

import ../protocol { Node, max_nodes }
import ./demand { Demand, Route }
import ./flow { Flow, second_toggle_undoes }
import ./layout { Layout, are_ends }
import ./pairs { Pairs, add_pair, no_pairs }
import ./registers { Feeds }
import ./routing { Current, Held, Obstacle, Routing }
import ./safety { upstream }
import ./sets { below, has, is_subset, lowest, members, only }
import ./volume { can_balance, spread }
import ./wiring { carries, is_complete, is_fed, is_on_course, is_welcome, reaches_an_output }

const other_orders = 16

// How many of those may keep all of the playing routes ahead of the new ones.
const gentle_orders = 4

pub data Unplaced { route: Route, obstacle: Obstacle }

// The routes and wires that a call has tried. This counts the work itself, and not the steps that
// were charged for it.
spec fn tries() -> Int { Search.survey.calls.size + Search.best_input.calls.size }

// The chip can be set to the routing, and no output then gets a source that it has no route from.
pub spec fn is_within(layout: Layout, routing: Routing, routes: [Route]) -> Bool {
  is_complete(layout, routing.flow.feeds) and every source: Node {
    every output: Node {
      if carries(layout, routing.flow.feeds, source, output) {
        any route in routes { route.source == source and route.output == output }
      }
    }
  }
}

// Returns a routing for all of the essential routes, and as many of the others as fit. The routes'
// ends have to be different pairs of a source and an output. Those that are heard are placed first,
// even if their volume is to change, and try their present path first, so they move only if nothing
// else works. It leaves in `steps` those that it didn't use. If the essential routes don't all fit,
// blame.stet picks the one to name.
pub fn find(layout: Layout, routes: [Route], current: Current, edit steps: Size) -> Routing
    fails Unplaced {
  proved require every route in routes { are_ends(layout, route.source, route.output) }

  claim if succeeds { is_within(layout, result, routes) }
  claim terminates

  // Each route is looked at once before the search starts.
  claim steps <= old steps and tries() <= routes.size + old steps - steps

  demand = Demand(routes)
  in_order = playing_first(routes, current)
  var search = Search(layout, demand, in_order.filter(route => route.priority is none), current)
  var optional = List<Route>(), held = List<Held>()
  for at, route in in_order {
    // These first looks aren't charged to the budget.
    invariant tries() == at
    invariant search.are_on_chip(optional)

    if search.first_look(route) is some(obstacle) {
      if route.priority is none { fail Unplaced { route, obstacle } }
      held.push(Held { route, obstacle })
    } else if route.priority is not none {
      optional.push(route)
    }
  }

  essential = routes.filter(route => route.priority is none)
  playing = essential.count(route => current.heard.joins(route))
  if search.place_all(essential, playing, steps) is some(stuck) {
    route = search.blame(stuck, routes, search.limit_keeping_a_quarter(steps))
    steps -= search.steps_taken
    fail Unplaced { ..stuck, route }
  }

  if optional.is_empty() {
    search.spare_bystanders(playing, steps)
  } else {
    // The sort is stable, so on a tie the playing routes stay ahead.
    ranked = (essential + optional).sorted_by(rank)
    refused = search.place_in_turn(ranked, steps)
    held.append(search.with_rivals(refused, ranked, steps))
  }

  steps -= search.steps_taken
  Routing { ..search.routing(routes), held }
}

// Returns a routing for as many as fit of these routes, each of which is heard or in the last
// routing. Unlike `find` it can't fail, since even an essential route is left out if it doesn't
// fit. It starts from the last routing, whose essential routes it can keep without any steps.
pub fn keep(layout: Layout, routes: [Route], current: Current, edit steps: Size) -> Routing {
  proved require every route in routes { are_ends(layout, route.source, route.output) }

  claim is_within(layout, result, routes)
  claim terminates
  claim steps <= old steps and tries() == old steps - steps

  demand = Demand(routes)
  var search = Search(layout, demand, [], current)
  ranked = playing_first(routes, current).sorted_by(rank)
  for route in ranked { search.restore(route, current.last.flow) }
  _ = search.place_in_turn(ranked, steps)
  steps -= search.steps_taken
  search.routing(routes)
}

// Sets the amplifiers for the flow. Those of a route that isn't changing stay as they are.
fn Search.routing(self, routes: [Route]) -> Routing {
  proved require @is_whole() and @demand.is_from(routes)
  claim is_within(@layout, result, routes)
  claim terminates

  proof wiring.carries_only_the_demand(@layout, @demand, @flow)
  as_heard = @steady_nodes(routes, @current.heard)
  var wishes = copy @current.last.notches
  for node in members(as_heard) { wishes[node] = @current.heard.notches[node] }

  steady = as_heard | @steady_nodes(routes, @current.last)
  Routing { flow: @flow, notches: spread(@layout, @flow, @demand, steady, wishes) }
}

// The paths of the routes that `was` has where they are now, and at their volume.
fn Search.steady_nodes(self, routes: [Route], was: Routing) -> u64 {
  var steady: u64 = 0
  for route in routes {
    path = @flow.path(route.source, route.output)
    if path == was.path(route) and was.plays(route) { steady |= path }
  }

  steady
}

// Those that are heard go first, and then those that the last routing has. Within each of those,
// the ones whose volume isn't changing are ahead.
fn playing_first(routes: [Route], current: Current) -> List<Route> {
  routes.sorted_by(route => {
    was = current.routing_of(route)
    (not current.heard.joins(route), not was.joins(route), not was.plays(route))
  })
}

// What stops a route even on a silent chip. The flow has to be silent.
fn Search.first_look(self, route: Route) -> Obstacle? {
  survey = @survey(route)
  if not has(survey.reachable, route.output) { return :no_path }
  if survey.ranges[route.output] < route.attenuation { :too_loud } else { none }
}

type Search {
  layout: read Layout,
  demand: read Demand,
  routes: List<Route>,

  // Routes should stay where they're heard. Where the last routing has them is only a good place to
  // try.
  current: read Current,
  flow: Flow,

  // The sources that this run has to bring to each output. The demand may allow more.
  required: Pairs = no_pairs,

  // The steps that this run may still take, and those that all of the runs have taken.
  steps_left: Size = 0,
  steps_taken: Int = 0,

  // The position of the last route that the search has got to. All before it once fitted together.
  furthest: Size = 0,

  // The routes that have run out of room. After each choice the search checks that they still have
  // some, so it doesn't try every arrangement of the routes in between before it undoes a bad one.
  squeezed: List<Size> = [],

  // The number of times that a route has been placed.
  placements: Int = 0,

  // A run that places the playing routes first only moves one if it has to. This is true if the
  // flow came from some other search, such as one that ignored what's playing.
  may_move_needlessly: Bool = false,

  // While a route is being moved back or fitted in, this is the last answer, which the others keep
  // to.
  guide: Flow = Flow.new(),
}
  claim is_on_course(@layout, @demand, @flow)
  claim every route in @routes { are_ends(@layout, route.source, route.output) }

// Starts from silence, with these routes to place.
fn Search.new(
  layout: Layout,
  demand: Demand,
  take routes: List<Route>,
  current: Current,
) -> Search {
  proved require every route in routes { are_ends(layout, route.source, route.output) }
  claim result.is_whole()

  flow = Flow.new()
  proof wiring.silence_is_on_course(layout, demand, flow)
  Search { layout, demand, routes, current, flow }
}

// No route is half placed.
spec fn Search.is_whole(self) -> Bool { is_fed(@layout, @flow.feeds, 0) }

type Interruption = start_over | out_of_steps

// How one route could reach each node, beside the routes that are placed. It may be too hopeful,
// since it looks at each node alone.
data Survey {
  reachable: u64,

  // The most attenuation, and the fewest new wires, from the source through each reachable node.
  ranges: [u16; max_nodes] = [0; max_nodes],
  new_wires: [u8; max_nodes] = [0; max_nodes],
}

// A trial only asks whether a route has room. It leaves the flow as it was.
data Walk { at: Size, route: Route, survey: Survey, is_trial: Bool }

// The paths that are playing can lead a search astray, so a tenth of the budget is kept for one
// that ignores them. That has to be just the search that a new driver would make with that tenth,
// with the routes as they were `given`, so that whatever such a driver meets is always met. A
// larger share wouldn't do, since the budget decides which orders are tried.
fn Search.place_all(edit self, given: [Route], playing: Size, allowance: Size) -> Unplaced? {
  proved require every route in given { are_ends(@layout, route.source, route.output) }
  claim if result is none { @is_whole() }
  claim tries() <= allowance
  claim tries() == @steps_taken - old @steps_taken
  claim @steps_taken <= old @steps_taken + allowance
  decreases allowance

  tenth = allowance / 10
  unplaced = try @solve(playing, allowance - tenth)
  if unplaced.obstacle is :conflict or tenth == 0 { return unplaced }

  silence = Current {}
  var fresh = Search(@layout, @demand, copy given, silence)
  is_met = fresh.place_all(given, 0, tenth) is none
  @steps_taken += fresh.steps_taken
  if not is_met { return unplaced }

  @flow = fresh.flow
  @may_move_needlessly = true
  none
}

// Four ninths of the allowance go to the routes in their present order. A search that needs more
// has usually boxed a route in with choices made long before. So the rest go to short searches,
// each of which moves the route that was stuck ahead of all but the first `playing` routes. It goes
// ahead of those too if it's stuck even there, or if a few such orders haven't helped, since
// several new routes can take turns at being stuck. If none succeeds, this returns the route at
// which the first was stuck, and what stopped the last.
fn Search.solve(edit self, playing: Size, allowance: Size) -> Unplaced? {
  claim if result is none { @is_whole() }
  claim tries() <= allowance
  claim tries() == @steps_taken - old @steps_taken
  claim @steps_taken <= old @steps_taken + allowance

  first_share = (4 * allowance).ceil_div(9)
  share = (allowance - first_share) / other_orders
  var obstacle = try @run(first_share)
  first_stuck = @routes[@furthest]
  var front = playing
  for round in 0..other_orders {
    invariant tries() == @steps_taken - old @steps_taken
    invariant tries() <= first_share + round * share

    if obstacle is :conflict or @furthest == 0 { break }
    if @furthest <= front or round >= gentle_orders { front = 0 }
    stuck = @routes.remove(@furthest)
    @routes.insert(front, stuck)
    obstacle = try @run(share)
  }

  Unplaced { route: first_stuck, obstacle }
}

// Of the first `playing` routes, the first that was moved had to be, but it may have taken a later
// one's path when it had others to choose from. So it goes behind the rest, and the search runs
// again. If that uses up the budget, the last answer stands.
fn Search.spare_bystanders(edit self, playing: Size, limit: Size) {
  proved require @steps_taken <= limit and @is_whole()
  claim @is_whole()
  claim terminates
  claim tries() == @steps_taken - old @steps_taken and @steps_taken <= limit
  claim tries() <= limit - old @steps_taken

  if @may_move_needlessly { @move_back(limit) }

  // New routes that went ahead of the playing ones go back behind them. This time there's less to
  // search, since the routes that didn't move for them go first, and are known to fit. A flow
  // that may move routes needlessly hasn't shown that any had to move, so it needs this too.
  if @routes[..playing].any(route => @may_move_needlessly or @is_new(route)) {
    var reordered = copy @routes
    reordered.sort_by(route => (@is_new(route), @has_moved(route)))
    @routes = reordered
    if not @run_again(limit) { return }
  }

  for last in reverse 0..playing {
    invariant tries() == @steps_taken - old @steps_taken and @steps_taken <= limit

    first = @routes[..last].find_where(route => @has_moved(route)) else return
    if not @routes[first + 1..last + 1].any(route => @has_moved(route)) { return }

    moved = @routes.remove(first)
    @routes.insert(last, moved)
    if not @run_again(limit) { return }
  }
}

// Puts each route that has moved back on its old path, if that fits beside the others as they are.
// This takes few steps, where a search that's free to move them all would likely go astray again.
fn Search.move_back(edit self, limit: Size) {
  proved require @steps_taken <= limit and @is_whole()
  claim @is_whole() and @steps_taken <= limit
  claim tries() == @steps_taken - old @steps_taken

  for _ in 0..@routes.size {
    invariant tries() == @steps_taken - old @steps_taken and @steps_taken <= limit

    route = @routes.remove(0)
    @routes.push(route)
    if @is_new(route) or not @has_moved(route) { continue }

    @guide = copy @flow
    if not @run_again(limit) { break }
  }

  @guide = Flow.new()
}

// Returns false, and keeps the last answer, if what's left of the budget isn't enough.
fn Search.run_again(edit self, limit: Size) -> Bool {
  proved require @steps_taken <= limit and @is_whole()
  claim @is_whole() and @steps_taken <= limit
  claim tries() == @steps_taken - old @steps_taken
  claim tries() <= limit - old @steps_taken

  found = copy @flow
  if @run(limit - @steps_taken) is none { return true }
  @flow = found
  false
}

fn Search.is_new(self, route: Route) -> Bool { not @current.heard.joins(route) }

fn Search.has_moved(self, route: Route) -> Bool {
  @flow.path(route.source, route.output) != @current.heard.path(route)
}

// Returns none if it has placed every route.
fn Search.run(edit self, allowance: Size) -> Obstacle? {
  claim if result is none { @is_whole() }
  claim tries() <= allowance
  claim tries() == @steps_taken - old @steps_taken
  claim @steps_taken <= old @steps_taken + allowance

  silence = Flow.new()
  proof wiring.silence_is_on_course(@layout, @demand, silence)
  @run_from(silence, allowance)
}

// Adds the routes to those that `start` has, which stay where they are.
fn Search.run_from(edit self, start: Flow, allowance: Size) -> Obstacle? {
  proved require is_on_course(@layout, @demand, start) and is_fed(@layout, start.feeds, 0)
  claim if result is none { @is_whole() }
  claim tries() <= allowance
  claim tries() == @steps_taken - old @steps_taken
  claim @steps_taken <= old @steps_taken + allowance

  @steps_left = allowance
  @furthest = 0
  @squeezed.clear()
  @required = no_pairs
  for route in @routes { add_pair(edit @required, route.ends()) }
  loop {
    decreases @steps_left
    invariant @steps_taken + @steps_left == old @steps_taken + allowance

    @flow = copy start
    is_done = @place_from(0) catch e {
      if e is :start_over { continue }
      return :gave_up
    }

    return if is_done { none } else { :conflict }
  }
}

fn Search.spend_step(edit self) fails Interruption {
  if @steps_left == 0 { fail Interruption.out_of_steps }
  @steps_left -= 1
  @steps_taken += 1
}

// Places the routes from this position on. If it returns false, the flow is as it was.
fn Search.place_from(edit self, start: Size) -> Bool fails Interruption {
  proved require @is_whole()
  claim if succeeds {
    if result { @is_whole() } else { identical(@flow, old @flow) }
  }

  claim @steps_left <= old @steps_left
  claim if fails Interruption.start_over { @steps_left < old @steps_left }
  claim tries() <= old @steps_left
  claim tries() == old @steps_left - @steps_left == @steps_taken - old @steps_taken
  decreases (@steps_left, 1)

  var at = start
  while at < @routes.size and @is_placed(at) { at += 1 }
  if at == @routes.size { return true }

  @furthest = max(@furthest, at)
  for i in 0..@squeezed.size {
    // A trial takes back every wire that it adds.
    invariant identical(@flow, old @flow)
    invariant tries() == old @steps_left - @steps_left
      and tries() == @steps_taken - old @steps_taken

    later = @squeezed[i]

    // allow(deep-input): each call is for a later route or a lower node, and a chip limits both.
    if later > at and not @is_placed(later) and not @walk(later, is_trial: true) { return false }
  }

  placements = @placements
  if @walk(at, is_trial: false) { return true }
  if @placements == placements and not @squeezed.has(at) {
    @squeezed.push(at)
    fail Interruption.start_over
  }

  false
}

// Sharing a mixer can join a later route's ends along with an earlier one's.
fn Search.is_placed(self, at: Size) -> Bool { @joins(@routes[at]) }

fn Search.joins(self, route: Route) -> Bool { @flow.joins(route.source, route.output) }

fn Search.walk(edit self, at: Size, is_trial: Bool = false) -> Bool fails Interruption {
  proved require @is_whole()
  claim if succeeds {
    if result and not is_trial { @is_whole() } else { identical(@flow, old @flow) }
  }

  claim @steps_left < old @steps_left or (@steps_left == 0 and fails Interruption.out_of_steps)
  claim tries() <= old @steps_left
  claim tries() == old @steps_left - @steps_left == @steps_taken - old @steps_taken
  decreases (@steps_left, 0)

  @spend_step()
  route = @routes[at]
  survey = @survey(route)
  proof wiring.walk_can_start(@layout, @demand, @flow, route.output)
  has(survey.reachable, route.output)
    and @extend(Walk { at, route, survey, is_trial }, route.output, Int(route.attenuation))
}

// Tries each way to get the source to `node`, which already reaches the output. The amplifiers up
// to and including the node's have to be able to take `needed` dB.
fn Search.extend(edit self, walk: Walk, node: Node, needed: Int) -> Bool fails Interruption {
  proved require has_bit(@layout.sources, walk.route.source)
  proved require reaches_an_output(@layout, @flow, node)
    and is_fed(@layout, @flow.feeds, only(node))
  claim if succeeds {
    if result and not walk.is_trial { @is_whole() } else { identical(@flow, old @flow) }
  }

  claim @steps_left <= old @steps_left
  claim terminates
  claim tries() <= old @steps_left
  claim tries() == old @steps_left - @steps_left == @steps_taken - old @steps_taken
  decreases (@steps_left, 2)

  if walk.survey.ranges[node] < needed { return false }
  if @flow.joins(walk.route.source, node) {
    if not can_balance(@layout, @flow, @demand) { return false }
    if walk.is_trial { return true }
    proof wiring.joined_node_is_fed(@layout, @demand, @flow, walk.route.source, node)
    @placements += 1
    return @place_from(walk.at + 1)
  }

  var untried = @choices(node) & walk.survey.reachable
  while untried != 0 {
    invariant identical(@flow, old @flow) and is_subset(untried, @choices(node))
    invariant tries() == old @steps_left - @steps_left
      and tries() == @steps_taken - old @steps_taken

    @spend_step()
    input = @best_input(walk, node, untried)
    untried &= ~only(input)
    is_new = not has(@flow.feeds[node], input)
    if is_new and not @may_connect(input, node) { continue }

    if is_new {
      @flow.toggle(input, node)
      proof wiring.new_wire_stays_on_course(@layout, @demand, old @flow, @flow, input, node)
    } else {
      proof wiring.old_wire_leads_on(@layout, @demand, @flow, input, node)
    }

    spec connected = @flow
    is_done = @extend(walk, input, needed - @layout.ranges[node])
    if is_new and (walk.is_trial or not is_done) {
      @flow.toggle(input, node)
      proof second_toggle_undoes(old @flow, connected, @flow, input, node)
    }

    if is_done { return true }
  }

  false
}

// A selector that's in use has no choice left.
fn Search.choices(self, node: Node) -> u64 {
  is_taken = has(@layout.selectors, node) and @flow.feeds[node] != 0
  if is_taken { @flow.feeds[node] } else { @layout.inputs[node] }
}

// The input that carries the source now costs no writes. After that, shorter paths cost fewer.
//
// But sharing a mixer that doesn't suit is a mistake that only shows many routes later, so a free
// one is tried first. If only routes outside this run would suffer, a playing route isn't moved for
// that.
fn Search.best_input(self, walk: Walk, node: Node, untried: u64) -> Node {
  claim has_bit(untried, result)

  inputs = @without_misfits(node, untried, @required)
  source = walk.route.source
  was = @current.routing_of(walk.route).flow
  present = inputs & was.feeds[node] & was.down[source]
  guided = inputs & @guide.feeds[node] & @guide.down[source]

  // The route that's being moved back is the last one.
  if guided != 0 and (present == 0 or walk.at < @routes.size - 1) { return lowest(guided) }
  if present != 0 { return lowest(present) }

  suitable = @without_misfits(node, inputs, @demand.sources_of)
  var best = lowest(suitable)
  for input in members(suitable) {
    invariant has_bit(suitable, best) and is_subset(_rest.rest, suitable)

    if walk.survey.new_wires[input] < walk.survey.new_wires[best] { best = input }
  }

  best
}

// Leaves out each mixer that wouldn't suit the outputs that shared it, if a free one has its
// inputs.
fn Search.without_misfits(self, node: Node, inputs: u64, needs: Pairs) -> u64 {
  claim is_subset(result, inputs) and (result != 0 or inputs == 0)

  mixers = inputs & @layout.mixers()
  var free: u64 = 0
  for mixer in members(mixers) {
    invariant is_subset(free | _rest.rest, inputs)

    if @flow.feeds[mixer] == 0 { free |= only(mixer) }
  }

  if free == 0 { return inputs }

  var misfits: u64 = 0
  for mixer in members(mixers & ~free) {
    wires = @layout.inputs[mixer]
    has_spare = members(free).any(other => wires & ~@layout.inputs[other] == 0)
    if has_spare and not @can_share(mixer, node, needs) { misfits |= only(mixer) }
  }

  free | (inputs & ~misfits)
}

// An output with no later mixer has to get all that it `needs` through this one, and then so does
// every other output that shares it.
fn Search.can_share(self, mixer: Node, node: Node, needs: Pairs) -> Bool {
  after = (@flow.down[mixer] & ~only(mixer)) | @flow.down[node]
  var needed: u64 = 0, unwanted: u64 = 0
  for output in members(after & @layout.outputs) {
    unwanted |= ~@demand.sources_of[output]
    if after & @flow.up[output] & @layout.mixers() == 0 { needed |= needs[output] }
  }

  needed & unwanted == 0
}

// Every output after the wire has to want every source before it, and not have it already.
fn Search.may_connect(self, input: Node, node: Node) -> Bool {
  claim if result {
    every output: Node {
      if has_bit(@flow.down[node] & @layout.outputs, output) {
        is_welcome(@layout, @demand, @flow, input, output)
      }
    }
  }

  before = @flow.up[input]
  outputs = @flow.down[node] & @layout.outputs
  for output in members(outputs) {
    invariant every done: Node {
      if has_bit(outputs & ~_rest.rest, done) { is_welcome(@layout, @demand, @flow, input, done) }
    }

    unwelcome = @flow.up[output] | (@layout.sources & ~@demand.sources_of[output])
    if before & unwelcome != 0 { return false }
  }

  true
}

fn Search.survey(self, route: Route) -> Survey {
  carrying = @flow.down[route.source]
  closed_outputs = @layout.outputs & (carrying | ~@demand.outputs_of[route.source])
  unwanted_sources = @layout.sources & ~@demand.sources_of[route.output]

  var survey = Survey { reachable: only(route.source) }
  survey.ranges[route.source] = @layout.ranges[route.source]
  for node in members(
    (below(route.output) & ~@layout.outputs & ~@layout.sources) | only(route.output)
  ) {
    is_carrying = has(carrying, node)
    inputs = survey.reachable
      & if is_carrying { @flow.feeds[node] & carrying } else { @choices(node) }
    if inputs == 0 or @flow.up[node] & unwanted_sources != 0 { continue }
    if not is_carrying and @flow.down[node] & closed_outputs != 0 { continue }

    var range: u16 = 0, new_wires: u8 = max_nodes
    for input in members(inputs) {
      range = max(range, survey.ranges[input])
      new_wires = min(new_wires, survey.new_wires[input] + u8(not has(@flow.feeds[node], input)))
    }

    survey.reachable |= only(node)
    survey.ranges[node] = range + @layout.ranges[node]
    survey.new_wires[node] = new_wires
  }

  survey
}
