// The claims take the range's figures from its tables, so a slip in one would get past them all.
// These give each figure again, by way of what it comes to.

test "each kind of wheel has its width and its rim" {
  chairs = Wheels.all.map(wheels => Chair { seat_width: 440, wheels })
  expect chairs.map(it => it.overall_width()) == [590, 640, 640, 640, 710]
  expect chairs.filter(it => it.wheels.has_rims).map(it => it.rim_top()) == [475, 525, 575, 575]
}

test "each cushion has its thickness, bare and under 100 kg, and its load" {
  expect Cushion.all.map(it => (Int(it.thickness), it.compressed(100), Int(it.rated_load)))
    == [(25, 7, 80), (50, 14, 100), (65, 35, 130), (80, 42, 150), (100, 52, 160)]
}

test "only desk armrests are short" {
  expect Armrests.all.map(it => Int(it.length)) == [400, 400, 250]
}

test "each size comes in these steps" {
  expect seat_widths == [380, 410, 440, 470, 500, 530, 560]
  expect seat_depths == [380, 410, 440, 470, 500]
  expect frame_heights == [340, 360, 380, 400, 420, 440, 460, 480, 500]
  expect armrest_heights.map(it => Int(it)) == List.filled_by(19, notch => 180 + 10 * notch)
  expect plate_heights.map(it => Int(it)) == List.filled_by(16, notch => 50 + 10 * notch)
}
