test "numbers reach the chute in the preview's order, one on each beat" (seed: u64) {
  var rain = Rain.new(seed)
  shown = rain.preview
  for number in shown {
    expect rain.empty_chute() is none
    rain.beat(3)
    expect rain.empty_chute() == number
  }
}

test "a number that's left in the chute spills, and the next comes a beat later" (seed: u64) {
  var rain = Rain.new(seed)
  shown = rain.preview
  for _ in 0..3 {
    rain.beat(3)
    expect rain.in_chute() == shown[0]
  }

  rain.beat(3)
  expect rain.in_chute() is none
  rain.beat(3)
  expect rain.in_chute() == shown[1]
}

test "every digit falls" {
  var rain = Rain.new(1), seen = Set<Int>()
  for _ in 0..200 {
    rain.beat(1)
    if rain.empty_chute() is some(number) { seen.add(number) }
  }

  expect seen.size == 9
}

pub fn rain_with(preview: Preview) -> Rain { Rain { ..Rain.new(1), preview } }
