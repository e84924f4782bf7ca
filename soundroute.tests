import ./simulator { Signal }
import ./station { caller, desk_microphone, program, speaker, studio, to_caller }

with Link = station.chip()

fn wish(source: Node, output: Node, attenuation: u8 = 0) -> Request {
  Request { name: "{source} to {output}", source, output, attenuation }
}

fn signal(source: Node, attenuation: Int = 0) -> Signal { Signal { source, attenuation } }

fn screening() -> List<Request> {
  [wish(program, studio, 6), wish(caller, speaker, 18), wish(desk_microphone, to_caller)]
}

test "each output plays what was asked for, and only the nodes in use have power" {
  var driver = Driver.open()
  expect driver.nodes().size == 18
  driver.request(screening())
  expect Link.signals(studio) == [signal(program, 6)]
  expect Link.signals(speaker) == [signal(caller, 18)]
  expect Link.signals(to_caller) == [signal(desk_microphone)]
  expect Link.powered_count() == 10
  expect driver.request(screening()).is_empty()

  driver.request([])
  expect Link.signals(studio).is_empty() and Link.powered_count() == 0
}

test "opening the driver silences what an earlier one left playing" {
  var earlier = Driver.open()
  earlier.request([wish(caller, studio)])
  _ = Driver.open()
  expect Link.signals(studio).is_empty() and Link.powered_count() == 0
}

test "a change of volume only writes to amplifiers" {
  var driver = Driver.open()
  driver.request([wish(caller, speaker, 18)])
  expect driver.request([wish(caller, speaker, 36)])
    == [:attenuate(caller, 12), :attenuate(speaker, 24)]
}

test "a request that can't be met is named, and the chip stays as it was" {
  var driver = Driver.open()
  driver.keep_separate(caller, studio)
  driver.request(screening())
  before = Chip.open().registers

  (bad, expected): (Request, Reason) = each(
    (wish(studio, caller), :wrong_ends),
    (wish(caller, 63), :wrong_ends),
    (wish(program, studio, 9), :duplicate),
    (wish(caller, studio), :declared_separate),
    (wish(desk_microphone, speaker), :no_path),
    (wish(program, speaker, 85), :too_loud),
    (wish(program, speaker, 80), :conflict),
  )

  expect driver.request(screening() + [bad]) fails Unmet { request, reason }
    and request == bad
    and reason == expected
  expect Chip.open().registers == before and driver.standing == screening()
}

test "a search that runs out of steps says so" {
  var driver = Driver.open(Options { max_steps: 4 })
  _ = driver.request(screening()) catch e {
    expect "{e}" == "can't route \"0 to 15\": the search used up its steps"
    return
  }

  expect false
}

test "a caller goes on the air only while that's allowed" {
  var driver = Driver.open()
  on_air: List<Request> = [wish(program, studio, 6), wish(caller, studio, 6)]
  driver.keep_separate(caller, studio)
  expect driver.request(on_air) fails Unmet { reason: :declared_separate, .. }

  driver.allow(caller, studio)
  driver.request(on_air)
  expect Link.signals(studio) == [signal(caller, 6), signal(program, 6)]
  expect driver.keep_separate(caller, studio) fails SeparationError.still_requested(request)
    and request == on_air[1]

  driver.request(screening())
  driver.keep_separate(caller, studio)
  expect Link.signals(studio) == [signal(program, 6)]
}

test "a declaration with its ends swapped is refused, since it would protect nothing" {
  var driver = Driver.open()
  expect driver.keep_separate(studio, caller) fails SeparationError.wrong_ends
}
