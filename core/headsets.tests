fn name_for(earphone: u16, microphone: u16) -> Text {
  match identify(common_headsets, Resistance { earphone, microphone }) {
    :empty => "empty"
    :unknown(_) => "unknown"
    :headset(headset) => headset.name
  }
}

test name_for {
  0xffff, 0xffff => "empty"
  12, 1000       => "earbuds"
  23, 5000       => "earbuds"
  24, 2200       => "office headset"
  32, 0          => "portable headphones"
  250, 200       => "broadcast headset"
  700, 100       => "studio headphones"
  0, 0           => "unknown"
  11, 2200       => "unknown"
  32, 101        => "unknown"
  701, 0         => "unknown"
  10_000, 0      => "unknown"
  32, 0xffff     => "unknown"
  0xffff, 0      => "unknown"
}

test "of two models that both match, the quieter is picked" {
  loud = Headset { name: "loud", earphone: Ohms { low: 10, high: 40 } }
  quiet = Headset { name: "quiet", earphone: Ohms { low: 30, high: 60 }, attenuation: 6 }
  models = each([loud, quiet], [quiet, loud])
  expect identify(models, Resistance { earphone: 32, microphone: 0 }) == :headset(quiet)
}
