// What a standing request is doing.

import ./requests { Reason, Request }

pub type State =
  | playing

  // The plugs don't call for it.
  | waiting

  // It has a priority, and was left out. It starts in the first request or interrupt that has room.
  | held(Hold)

  // It's due but silent. A failed list left it out, or no call has routed the list since a plug was
  // found changed or a failure changed what plays.
  | pending

  // The link or the chip has failed, and no call has settled the chip yet.
  | unknown

pub data Hold {
  // This is `no_path`, `too_loud`, `conflict` or `gave_up`.
  reason: Reason,

  // Going in order through the playing requests ahead of it, the one at which it stops fitting.
  // Only a conflict has one, and only if there were steps enough to find it.
  rival: Request? = none,
}

State is Shown {
  fn text(self) -> Text {
    match self {
      :playing => "playing"
      :waiting => "waiting"
      :held(Hold { rival: some(rival), .. }) => "held: it doesn't fit beside \"{rival.name}\""
      :held(hold) => "held: {hold.reason.words}"
      :pending => "pending"
      :unknown => "unknown"
    }
  }
}

pub data Status { request: Request, state: State }

Status is Shown {
  fn text(self) -> Text { "\"{@request.name}\" is {@state}" }
}
