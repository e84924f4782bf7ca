// Makes the driver's calls, and keeps the tests' own account of where they leave the requests.

import soundroute { ChipError, Driver, Request, State }
import soundroute/protocol { Node }
import soundroute/simulator { Simulator }
import ./probes { volume_of }

pub type Action = list(List<Request>) | interrupt | declaration(Node, Node)
pub type Outcome = done | refused | chip_failed

pub fn attempt(edit driver: Driver, action: Action) -> Outcome {
  {
    match action {
      :list(wanted) => _ = driver.request(wanted)
      :interrupt => _ = driver.handle_interrupt()
      :declaration(source, output) => driver.keep_separate(source, output)
    }
  } catch e {
    return if e is ChipError(_) { :chip_failed } else { :refused }
  }

  :done
}

pub fn states_of(driver: Driver) -> List<State> { driver.states().map(status => status.state) }

// Which list stands, and what the failed ones since have changed.
pub data Account {
  accepted: List<Request> = [],
  added: List<Request> = [],
  left_out: List<Request> = [],

  // Those that were left out, and have been silent as a call began.
  gone: List<Request> = [],
}

// `before` is the chip as the call found it.
pub fn Account.note(edit self, before: Simulator, action: Action, outcome: Outcome) {
  @gone.extend(@left_out.filter(request => not is_heard(before, request)))
  :list(wanted) = action else return
  if outcome is :done { self = Account { accepted: wanted } }
  if outcome is :chip_failed {
    @added.extend(wanted.filter(request => not has_ends_of(@accepted, request)))
    @left_out.extend(@accepted.filter(request => not has_ends_of(wanted, request)))
  }
}

pub fn has_ends_of(requests: [Request], request: Request) -> Bool {
  requests.any(each => each.source == request.source and each.output == request.output)
}

pub fn is_heard(chip: Simulator, request: Request) -> Bool {
  volume_of(chip, request.source, request.output) is not none
}
