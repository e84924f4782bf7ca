// What a standing request is doing.

import ./requests { Reason, Request }

pub type State =
  | playing

  // The plugs don't call for it.
  | waiting

  // It has a priority, and was left out. It starts in the first request or interrupt that has room.
  | held(Hold)

  // It's due but silent, and no call has routed the list since a plug was found changed.
  | pending

  // The link or the chip has failed, and no call has finished the change yet.
  | unknown

// The reason is `no_path`, `too_loud`, `conflict` or `gave_up`.
pub data Hold { reason: Reason }

State is Shown {
  fn text(self) -> Text {
    match self {
      :playing => "playing"
      :waiting => "waiting"
      :held(hold) => "held: {hold.reason.words}"
      :pending => "pending"
      :unknown => "unknown"
    }
  }
}

pub data Status { request: Request, state: State }

Status is Shown {
  fn text(self) -> Text { "\"{@request.name}\" is {@state}" }
}
