import ./fixtures { header, measured, noon }
import ./reader { parse }
import ./runs { Run }

test "a byte order mark before a header doesn't join the last name in the file above" {
  above = "time,angle,duration,dance\n{noon},0,1,a"
  below = each("\u{feff}\r\n{header}", "\u{feff}\ndance,time,angle,\"duration\"\u{feff}\n{header}")
  expect parse(above + below) == [Run { line: 2, dance: "a", reading: measured(0.0, 1.0) }]
}

test "a later header's byte order mark can be on either side of a quote" {
  first = each("\u{feff}\"duration\"", "\u{feff}\u{feff}duration", "\"\u{feff}duration\"")
  expect parse("{header}{first},angle,time,dance\n2,10,{noon},a")
    == [Run { line: 3, dance: "a", reading: measured(10.0, 2.0) }]
}

test "a byte order mark before a run is an ordinary character" {
  expect parse("{header}\u{feff}a,{noon},0,1")[0].dance == "\u{feff}a"
  expect parse("{header}\u{feff}\"a\",,,") fails csv.ParseError { line: 2, kind: :bare_quote }
}
