fn rounded(degrees: F64, declination: Declination? = none) -> Bearing {
  bearing_of(space.direction_from_degrees(degrees), declination)
}

test "a direction is rounded to the nearest whole degree" {
  whole = each(0..360)
  expect rounded(F64(whole) + each(-0.49, 0.0, 0.49)) == whole
}

test "just west of north is 0, and never 360" {
  expect rounded(each(359.51, 359.999999, 360.0, -0.0, -1e-12)) == 0
  expect rounded(359.49) == 359
}

test "a declination is taken off before rounding" {
  expect rounded(150.4, 2.7) == 148
  expect rounded(150.4, -0.3) == 151
}

test "a magnetic bearing goes around past north, and is never 360" {
  expect rounded(5.0, 15.0) == 350 and rounded(355.0, -15.0) == 10
  expect rounded(10.0, 10.3) == 0 and rounded(350.0, -9.7) == 0
  expect rounded(180.0, each(-180.0, 180.0)) == 0
  expect rounded(0.0, each(-180.0, 180.0)) == 180
}

// This walks as a researcher does, and knows nothing of how the bearing was worked out.
test "turning from the needle by the bearing faces the right way, to half a degree" (
  hundredths: u16,
  declination: Declination,
) {
  direction = space.direction_from_degrees(F64(hundredths) / 100.0)
  needle = space.direction_from_degrees(declination)
  facing = needle.rotate(space.direction_from_degrees(F64(bearing_of(direction, declination))))
  expect space.signed_angle_between(facing, direction).abs().to_degrees() < 0.500001
}

test "the points go clockwise from north" {
  bearings = [0, 23, 45, 68, 90, 113, 135, 158, 180, 203, 225, 248, 270, 293, 315, 338]
  expect bearings.map(bearing => "{nearest_point(bearing).label}").join(" ")
    == "N NNE NE ENE E ESE SE SSE S SSW SW WSW W WNW NW NNW"
}

test "north reaches from 349 to 11" {
  expect nearest_point(348) == :nnw
  expect nearest_point(each(349, 359, 11)) == :n
  expect nearest_point(12) == :nne
}
