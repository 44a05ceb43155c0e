fn rounded(degrees: F64) -> Bearing { bearing_of(space.direction_from_degrees(degrees)) }

test "a direction is rounded to the nearest whole degree" {
  whole = each(0..360)
  expect rounded(F64(whole) + each(-0.49, 0.0, 0.49)) == whole
}

test "just west of north is 0, and never 360" {
  expect rounded(each(359.51, 359.999999, 360.0, -0.0, -1e-12)) == 0
  expect rounded(359.49) == 359
}

test "the points go clockwise from north" {
  bearings = [0, 23, 45, 68, 90, 113, 135, 158, 180, 203, 225, 248, 270, 293, 315, 338]
  expect bearings.map(bearing => "{nearest_point(bearing).label}").join(" ")
    == "N NNE NE ENE E ESE SE SSE S SSW SW WSW W WNW NW NNW"
}

test "north reaches from 349 to 11" {
  expect nearest_point(348) == :nnw
  expect nearest_point(each(349, 359, 11)) == :n
  expect nearest_point(12) == :nne
}
