// What a standing request is doing.

import ./requests { Request }

pub type State =
  | playing

  // The plugs don't call for it.
  | waiting

  // It's due but silent, and no call has routed the list since a plug was found changed.
  | pending

  // The link or the chip has failed, and no call has finished the change yet.
  | unknown

State is Shown {
  fn text(self) -> Text {
    match self {
      :playing => "playing"
      :waiting => "waiting"
      :pending => "pending"
      :unknown => "unknown"
    }
  }
}

pub data Status { request: Request, state: State }

Status is Shown {
  fn text(self) -> Text { "\"{@request.name}\" is {@state}" }
}
