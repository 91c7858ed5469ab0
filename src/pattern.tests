type Length = Int where 1 <= it <= 70
type Narrow = Int where 1 <= it <= 12
type Sample = List<(Narrow, u8)> where 1 <= it.size <= 4

// The red of the stripe that's this far from the edge, found by counting the stripes off.
fn red_at(sample: Sample, distance: Int) -> Int {
  var left = distance, at = 0
  while left >= sample[at].0 {
    left -= sample[at].0
    at = (at + 1) % sample.size
  }

  sample[at].1
}

test "each square centimeter is in one patch, of its stripe's color" (
  sample: Sample,
  weave: Weave,
  width: Length,
  height: Length,
) {
  stripes = sample.map(((width_cm, red)) => Stripe { color: colors.rgb(red, 0, 0), width_cm })
  var reds = List.filled(width * height, List<Int>())
  for patch in patches(stripes, weave, width, height) {
    for y in patch.top..patch.bottom {
      for x in patch.left..patch.right { reds[y * width + x].push(patch.color.red()) }
    }
  }

  for at, found in reds {
    (across, down) = (red_at(sample, at % width), red_at(sample, at / width))
    expected = match weave {
      :vertical => across
      :horizontal => down
      :check => (across + down) / 2
    }

    expect found == [expected]
  }
}

test "a stripe may be wider than the sheet" {
  red = colors.rgb(255, 0, 0)
  found = patches([Stripe { color: red, width_cm: Int.max_value() }], :check, 8, 4)
  expect found.size == 32 and found.all(patch => patch.color == red)
}

test "a check mixes red, green and blue alike" {
  expect blend(colors.rgb(255, 10, 100), colors.rgb(201, 30, 0)) == colors.rgb(228, 20, 50)
}
