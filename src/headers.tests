fn names_in(cells: [Str]) -> NamesFound { NamesFound(cells.filter_map(name_in)) }

test "a row has all four names, all but one, or fewer, however often it repeats one" {
  expect names_in(["x", " Duration ", "\u{feff}angle", "TIME", "dance", "time"]) == :all_four
  expect names_in(["time", "angle", "duration"]) == :all_but(:dance)
  expect names_in(["dance", "time", "angle", "angle"]) == :all_but(:duration)
  expect names_in(["dance", "time", "time", "time"]) == :fewer
  expect names_in([]) == :fewer
}
