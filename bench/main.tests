import soundroute/simulator { Signal }

// The simulator panics at a click, so this also tries the changes from and to silence.
fn expect_exact_sound(case: Case) {
  with Link = Simulator.new(case.parts) {
    var driver = Driver.open()
    driver.request(case.requests)
    for node, part in case.parts {
      if part.kind.role is not :output { continue }
      wanted = case.requests.filter(each => each.output == node).sorted_by(each => each.source)
      expect Link.signals(node)
        == wanted.map(each => Signal { source: each.source, attenuation: each.attenuation })
    }

    driver.request([])
    expect Link.powered_count() == 0
  }
}

test "the largest chips play just what was asked for" {
  set_time_limit(120s)
  expect_exact_sound(full_mesh())
  expect_exact_sound(with_priorities(0, full_mesh()))
  expect_exact_sound(sixteen_seats(16))
  for seed in 0..20 { expect_exact_sound(tangle(u64(seed))) }
}
