// Runs random shifts in which the link often fails, and checks what each call then did.

import random
import soundroute { Driver, Hold, Plug, Request, Status }
import soundroute/protocol { Link, Node }
import soundroute/simulator { Simulator }
import ./support/calls { Account, Action, Outcome, attempt, has_ends_of, is_heard }
import ./support/desks { Desk, Swaps, any_plug, pick }
import ./support/edits { Habits, edited }
import ./support/probes { Path, command, paths_on, sound_of, volume_of }
import ./support/recorder { Fault, Plugs, Recorder }

with Link = Recorder {}

data Call {
  action: Action,
  outcome: Outcome,
  plugged: Plugs,

  // The chip as the call found it, and then as each write left it.
  chips: List<Simulator>,
  writes: List<u16>,

  // What the driver said afterward. There's a plug for each node.
  plugs: List<Plug?>,
  states: List<Status>,

  account: Account,
}

const habits = Habits {
  max_edits: 3,
  edits: [:request, :request, :request, :withdraw],
  attenuations: [0, 0, 6],
  priorities: [none, none, 1, 1, 2],
  fallback_odds: 8,
}

fn next_action(edit rng: random.Rng, desk: Desk, standing: [Request], last: Action) -> Action {
  (source, output) = desk.random_ends(edit rng)
  match rng.below(10) {
    0 | 1 => :interrupt
    2 => :declaration(source, output)
    3 => last
    4 => :list(copy standing)

    // No chip here can turn a route down this far.
    5 => :list([Request { name: "too quiet", source, output, attenuation: 255 }])
    else => :list(edited(edit rng, desk, copy standing, habits))
  }
}

// A declaration is lifted again, so that it refuses no later list.
fn carry_out(edit driver: Driver, action: Action) -> Outcome {
  outcome = attempt(edit driver, action)
  if action is :declaration(source, output) { driver.allow(source, output) }
  outcome
}

fn any_fault(edit rng: random.Rng) -> Fault {
  after_writes = rng.below(pick(edit rng, [1, 4, 12]))
  Fault(pick(edit rng, [:lost_commands, :lost_writes, :lost_write_answers]), after_writes)
}

fn run_shift(seed: u64) -> (Desk, List<Call>) {
  var rng = random.new(seed), calls = List<Call>(), action = Action.interrupt
  var account = Account {}
  desk = if rng.below(4) == 0 { Desk.random(edit rng) } else { Desk.crowded(edit rng) }
  Link.start_over(desk.parts)
  var driver = Driver.open(desk.options)
  for _ in 0..40 {
    while rng.below(4) == 0 {
      Link.plug(pick(edit rng, desk.sockets()), pick(edit rng, any_plug))
    }

    if rng.below(20) == 0 { Link.reset() }

    fault = any_fault(edit rng)
    Link.suffer(if rng.below(2) == 0 { fault } else { none })
    Link.forget()

    action = next_action(edit rng, desk, driver.standing, action)
    outcome = carry_out(edit driver, action)
    account.note(Link.start, action, outcome)
    calls.push(Call {
      action,
      outcome,
      plugged: Link.plugs,
      chips: [Link.start] + Link.history,
      writes: Link.writes,
      plugs: List.filled_by(desk.parts.size, node => driver.plug(node)),
      states: driver.states(),
      account,
    })
  }

  (desk, calls)
}

test "once a playing headset is found swapped for a quieter one, its mute is the next write" (
  seed: u64,
) {
  set_time_limit(120s)
  (desk, calls) = run_shift(seed)
  var swaps = Swaps {}
  for call in calls {
    for socket in desk.sockets() { swaps.note(socket, call.plugs[socket]) }
    for at, chip in call.chips {
      swaps.listen(chip)
      if not swaps.too_loud.is_empty() and call.writes.get(at) is some(write) {
        expect swaps.too_loud.any(
          socket => write == command(:mute, socket, desk.parts[socket].inputs[0])
        )
      }
    }

    expect swaps.too_loud.is_empty() or call.states.all(status => status.state is :unknown)
  }
}

fn path_of(paths: [Path], request: Request) -> Path {
  paths.first_where(path => path[0] == request.source and path.last() == request.output)
    else panic("the route is heard")
}

// Whether the chip can be set to have just these paths.
fn can_wire(desk: Desk, paths: [Path]) -> Bool {
  var feeds = List.filled(desk.parts.size, List<Node>()), counts = List<Int>()
  for path in paths {
    for at in 1..path.size { feeds[path[at]].push_unique(path[at - 1]) }
  }

  for node, part in desk.parts {
    if part.kind is :selector and feeds[node].size > 1 { return false }
    counts.push(if part.kind.role is :source { 1 } else { feeds[node].sum(input => counts[input]) })
  }

  desk.outputs().sum(output => counts[output]) == paths.size
}

// Whether these routes could plainly have stayed where they were, beside the rest as the call left
// them. Their volumes are plain if all were already right, or the outputs' amplifiers are enough.
fn Call.could_keep(self, desk: Desk, staying: [Request]) -> Bool {
  (before, after) = (@chips[0], @chips[@chips.size - 1])
  others = @states
    .map(each => each.request)
    .filter(each => is_heard(after, each) and not staying.has(each))
  (old_paths, new_paths) = (paths_on(before), paths_on(after))
  paths =
    staying.map(each => path_of(old_paths, each)) + others.map(each => path_of(new_paths, each))
  all = staying + others
  volumes = all.map(each => desk.signal_for(each, @plugged)?.attenuation)
  var were_right = true, are_even = true
  for i, request in all {
    were_right = were_right
      and volume_of(before, request.source, request.output) == volumes[i]
      and path_of(old_paths, request) == paths[i]
    are_even = are_even
      and volumes[i] is some(volume)
      and volume <= desk.parts[request.output].range
      and volumes[i] == volumes[all.find_where(other => other.output == request.output) else i]
  }

  (were_right or are_even) and can_wire(desk, paths)
}

test "whatever failed before, a route that's heard isn't muted if it can stay, and wins a tie" (
  seed: u64,
) {
  set_time_limit(120s)
  (desk, calls) = run_shift(seed)
  var replugged = List<Node>()
  for at in 1..calls.size {
    call = calls[at]
    replugged.extend(desk.contacts().filter(node => call.plugs[node] != calls[at - 1].plugs[node]))
    if call.states.any(status => status.state is :unknown) { continue }

    before = call.chips[0]
    heard = call.states.filter(
      status => is_heard(before, status.request)
        and not replugged.has(status.request.source)
        and not replugged.has(status.request.output)
    )

    replugged.clear()
    for status in heard {
      if status.state is :held(Hold { rival: some(rival), .. }) {
        expect rival.priority != status.request.priority or is_heard(before, rival)
      }
    }

    // Without a new routing, a fallback may take other routes with it.
    has_fallback = heard.any(status => status.state is :waiting)
    if has_fallback and (call.outcome is :refused or call.action is :declaration(_, _)) { continue }

    var muted = heard
      .filter(status => status.state is not :waiting and not call.account.gone.has(status.request))
      .map(status => status.request)
      .filter(request => not call.chips.all(chip => is_heard(chip, request)))

    // Routes that were left out end if they have to move, even for one another.
    left_out = muted.filter(request => call.account.left_out.has(request))
    if left_out.size > 1 { muted.retain(request => not left_out.has(request)) }
    expect muted.all(request => not call.could_keep(desk, [request]))
    expect muted.is_empty() or not call.could_keep(desk, muted)
  }
}

fn Call.starts(self, request: Request) -> Bool {
  silent = @chips.find_where(chip => not is_heard(chip, request)) else return false
  @chips[silent..].any(chip => is_heard(chip, request))
}

test "until a list succeeds, no other call starts a route that a failed list added or left out" (
  seed: u64,
) {
  set_time_limit(120s)
  (desk, calls) = run_shift(seed)
  for call in calls {
    Account { accepted, added, left_out, gone } = call.account
    if call.action is not :list(_) or call.outcome is :refused {
      expect not (added + left_out).any(request => call.starts(request))
    }

    expect call.states.map(status => status.request) == accepted
    if call.states.any(status => status.state is :unknown) or call.outcome is :chip_failed {
      continue
    }

    // A list that's refused as malformed, or a declaration, may not have got to the chip.
    after = call.chips[call.chips.size - 1]
    if call.outcome is not :done or call.action is :declaration(_, _) {
      if call.writes.is_empty() { continue }
    }

    playing = call.states.filter(status => status.state is :playing).map(status => status.request)
    expect sound_of(after) == desk.expected_sound(playing, call.plugged)
    expect not gone.any(request => playing.has(request))
    for status in call.states {
      if left_out.has(status.request) {
        expect status.state is :playing | :waiting | :pending
      } else if call.outcome is :done and call.action is not :declaration(_, _) {
        expect status.state is not :pending
      }
    }
  }
}

test "what a failed list silenced comes back in any call, if the list kept it and no plug changed" (
  seed: u64,
) {
  set_time_limit(120s)
  (_, calls) = run_shift(seed)
  for at in 2..calls.size {
    (first, failed, next) = (calls[at - 2], calls[at - 1], calls[at])
    :list(wanted) = failed.action else continue

    // An earlier list that failed could have left out a route that this one kept.
    if first.outcome is not :done or first.action is not :list(_) { continue }
    if failed.outcome is not :chip_failed
        or first.plugs != failed.plugs
        or first.plugs != next.plugs {
      continue
    }

    if next.action is :list(_) and next.outcome is :done { continue }
    if not first.states.all(status => has_ends_of(wanted, status.request)) { continue }

    for i, status in next.states {
      if first.states[i].state is :playing and status.request.priority is none {
        expect status.state is :playing | :unknown
      }
    }
  }
}

// Returns the states at the end of a shift whose last call is cut short once, or isn't.
fn states_after_retry(seed: u64, is_cut_short: Bool) -> List<Status>? {
  var rng = random.new(seed), action = Action.interrupt
  desk = if rng.below(4) == 0 { Desk.random(edit rng) } else { Desk.crowded(edit rng) }
  Link.start_over(desk.parts)
  var driver = Driver.open(desk.options)
  for _ in 0..=rng.below(20) {
    _ = carry_out(edit driver, action)
    action = :interrupt
    if rng.below(2) == 0 {
      action = :list(edited(edit rng, desk, copy driver.standing, habits))
    }

    if rng.below(2) == 0 {
      Link.plug(pick(edit rng, desk.sockets()), pick(edit rng, any_plug))
    }
  }

  var is_unfinished = not is_cut_short
  if is_cut_short {
    Link.forget()
    Link.suffer(any_fault(edit rng))
    is_unfinished = carry_out(edit driver, action) is :chip_failed
    Link.mend()
  }

  if is_unfinished {
    // A list that's refused in the end has still left routes out by failing.
    if carry_out(edit driver, action) is not :done and action is :list(_) { return none }
  }

  driver.states()
}

test "a call that's made again ends as it would have if the link hadn't failed" (seed: u64) {
  set_time_limit(120s)
  expected = states_after_retry(seed, is_cut_short: false) else return
  found = states_after_retry(seed, is_cut_short: true) else return
  expect found == expected
}
