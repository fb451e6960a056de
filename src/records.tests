import ./sheet { BadRecord }

const two_types = "type,channels,target\nvoice,1,1%\nvideo,6,2.5%\n"

fn streams(calls: Str) -> List<Stream> {
  var types = read_types(two_types)
  read_calls(calls, edit types)
  types.map(call_type => call_type.stream)
}

fn refusal(attempt: fn() fails BadRecord) -> BadRecord? {
  attempt() catch e { return e }
  none
}

test "types are read in order" {
  types = read_types(two_types)
  expect types.map(each_type => each_type.name) == ["voice", "video"]
  expect types.map(each_type => each_type.stream.width) == [1, 6]
  expect types.map(each_type => each_type.target.lowest_terms()) == ["1/100", "1/40"]
}

test "each call goes to its type, with its zone's offset applied" {
  expect streams(
    "type,start,duration\nvideo,1970-01-01T01:01:00+01:00,90\nvoice,1969-12-31 23:59:59Z,0"
  )
    == [
      Stream { width: 1, calls: [Call { start: -1, duration: 0 }] },
      Stream { width: 6, calls: [Call { start: 60, duration: 90 }] },
    ]
}

test "identical records are separate calls" {
  expect streams("type,start,duration\n" + "voice,2027-01-04T09:00:00Z,5\n".repeat(2))[0].calls.size
    == 2
}

test "a spreadsheet's export is read" {
  exported =
    "\u{feff}Duration,Trunk, Start ,TYPE\r\n\r\n 7 ,\"a,b\",1970-01-01T00:00:05.000Z, voice\r\n"
  expect streams(exported)[0].calls == [Call { start: 5, duration: 7 }]
}

test "a bad type is refused, with its line" {
  (row, reason) = each(
    (",1,1%", `type "" is blank`),
    ("voice,2,1%", `type "voice" is listed twice`),
    ("fax,0,1%", `channels "0" has to be at least 1`),
    ("fax,1.5,1%", `channels "1.5" isn't a whole number`),
    ("fax,1,0.01", `target "0.01" isn't a percentage, such as 1% or 0.5%`),
    ("fax,1,0.0%", `target "0.0%" can't be met by a link of any size`),
    ("fax,1,100.01%", `target "100.01%" is above 100%`),
  )
  expect refusal(() => { _ = read_types("{two_types}{row}") }) == BadRecord { line: 4, reason }
}

test "a bad call is refused, with its line" {
  not_a_time = "isn't a time with a zone, such as 2027-01-04T09:30:00Z"
  cases: List<(Str, Text)> = [
    ("Voice,2027-01-04T09:00:00Z,5", `type "Voice" isn't one of the call types`),
    ("voice,2027-01-04T09:00:00,5", `start "2027-01-04T09:00:00" ` + not_a_time),
    ("voice,2027-02-30T09:00:00Z,5", `start "2027-02-30T09:00:00Z" ` + not_a_time),
    ("voice,2027-01-04T09:00:00.5Z,5", `start "2027-01-04T09:00:00.5Z" isn't on a whole second`),
    ("voice,2027-01-04T09:00:00Z,", `duration "" isn't a whole number`),
    ("voice,2027-01-04T09:00:00Z,-5", `duration "-5" is negative`),
    ("voice,2027-01-04T09:00:00Z,99999999999999999", `duration "99999999999999999" is too large`),
    (
      "voice,2027-01-04T09:00:00Z,9999999999999999999",
      `duration "9999999999999999999" is too large`,
    ),
    ("voice,2027-01-04T09:00:00Z", "a row has a different number of cells than the header"),
    ("voice,2027-01-04T09:00:00Z,1,500", "a row has a different number of cells than the header"),
    (`"voice,2027-01-04T09:00:00Z,5`, "a quote isn't closed"),
  ]
  for (row, reason) in cases {
    expect refusal(() => { _ = streams("type,start,duration\n{row}") })
      == BadRecord { line: 2, reason }
  }
}

test "a fraction of a second is refused, however small, unless it's all zeros" {
  (zeros, zone) = ("0".repeat(each(1, 8, 9, 10, 40)), each("Z", "+00:00"))
  start = "1970-01-01T00:00:05.{zeros}{each("1", "90")}{zone}"
  expect refusal(() => { _ = streams("type,start,duration\nvoice,{start},7") })
    == BadRecord { line: 2, reason: "start \"{start}\" isn't on a whole second" }
  expect streams("type,start,duration\nvoice,1970-01-01T00:00:05.{zeros}{zone},7")[0].calls
    == [Call { start: 5, duration: 7 }]
}

test "a missing column is refused, even with no rows" {
  expect streams("type,start") fails BadRecord {
    line: 1,
    reason: "the header has no column named duration",
  }

  expect read_types("") fails BadRecord { line: 1, reason: "the header has no column named type" }
}

test "other columns are ignored, even if they share a name" {
  others = each("x,x", "x, X", ",")
  expect streams("type,start,duration,{others}\nvoice,1970-01-01T00:00:05Z,7,1,2")[0].calls
    == [Call { start: 5, duration: 7 }]
  expect read_types("{others},type,channels,target\n1,2,voice,3,1%")[0].stream.width == 3
}

test "a column that's read can't be repeated, however it's spelled" {
  again = each("duration", "Duration", " duration ", `"duration"`)
  expect streams("\ntype,start,duration,{again}\nvoice,1970-01-01T00:00:05Z,7,7") fails BadRecord {
    line: 2,
    reason: "the header has more than one column named duration",
  }

  expect read_types("target,type,channels,target") fails BadRecord {
    line: 1,
    reason: "the header has more than one column named target",
  }
}

test "a leap second counts as the second after it" {
  expect streams("type,start,duration\nvoice,2016-12-31T23:59:60Z,7")
    == streams("type,start,duration\nvoice,2017-01-01T00:00:00Z,7")
}
