// Files that can't be used stop the run with exit code 1, and the error says where and why.
import server/scenarios { run_command, write_file }
import ../main { calls_csv, calls_file, calls_header, refused, types_csv, with_records, with_tool }

test "one bad record stops the run, and no report is printed" with scenarios {
  with_tool(() => {
    write_file("more", calls_file + "\nfax,2027-01-04T09:00:00Z,60\n")
    expect run_command("types more")
      == refused(1, `more: line 6: type "fax" isn't one of the call types`)
    expect run_command("calls types")
      == refused(1, "calls: line 1: the header has no column named channels")
    write_file("binary", [0xff, 0xfe])
    expect run_command("types binary") == refused(1, "binary: line 1: the text isn't UTF-8")
  })
}

test "records with no traffic can't size a link" with scenarios {
  with_tool(() => {
    expect run_command("types -", input: calls_header)
      == refused(1, "there's no busiest hour, because no call lasts a second")
  })
}

test "calls of 0 seconds aren't traffic" with scenarios {
  with_records("voice,1,1%", "voice,2027-01-04T09:00:00Z,0", () => {
    expect run_command("types calls")
      == refused(1, "there's no busiest hour, because no call lasts a second")
  })
}

test "a type's name has to match in case" with scenarios {
  calls = "voice,2027-01-04T09:00:00Z,60\n\nVoice,2027-01-04T09:05:00Z,60"
  with_records("voice,1,1%", calls, () => {
    expect run_command("types calls")
      == refused(1, `calls: line 4: type "Voice" isn't one of the call types`)
  })
}

// What may come before a bad record: a call, an empty line, or a call with a note of two lines.
table Filler | text: Str                                  | lines: Int {
  call       | "voice,2027-01-04T09:00:00Z,60,\n"         | 1
  windows    | "video,2027-01-04T09:00:00Z,60,\r\n"       | 1
  empty      | "\n"                                       | 1
  long_note  | "voice,2027-01-04T09:00:00Z,60,\"a\nb\"\n" | 2
}

test "a bad record is found wherever it is, and its line is named" (
  before: List<Filler>,
  after: List<Filler>,
) with scenarios {
  (row, reason) = each(
    ("fax,2027-01-04T09:00:00Z,0,", `type "fax" isn't one of the call types`),
    (",,,", `type "" isn't one of the call types`),
    ("voice,2027-01-04T09:00:00Z,1.0,", `duration "1.0" isn't a whole number`),
    ("voice,2027-01-04T09:00:00Z,60", "a row has a different number of cells than the header"),
  )
  (above, below) = (before.map(filler => filler.text), after.map(filler => filler.text))
  line = 2 + before.sum(filler => filler.lines)
  with_tool(() => {
    write_file("calls", "type,start,duration,note\n{above.join("")}{row}\n{below.join("")}")
    expect run_command("types calls") == refused(1, "calls: line {line}: {reason}")
  })
}

test "spaces outside a cell's quotes are refused, and others around it are dropped" with scenarios {
  with_tool(() => {
    for row in [`"voice", "2027-01-04T09:00:00Z", 3600`, `"voice" ,2027-01-04T09:00:00Z,3600`] {
      ended = run_command("types -", input: calls_csv(row))
      expect ended.exit_code == 1 and ended.stdout == ""
      expect ended.stderr.starts_with("blocking: -: line 2: ")
    }

    spaced = calls_csv(`" voice ", 2027-01-04T09:00:00Z , 3600`)
    expect run_command("types -", input: spaced).exit_code == 0
  })
}

test "a byte that isn't UTF-8 has its line named" with scenarios {
  above = "type,start,duration,city\nvoice,2027-01-04T09:00:00Z,60,Genève\n"
  with_tool(() => {
    write_file("calls", concat([above, "voice,2027-01-04T09:00:00Z,60,Z", [0xfc], "rich\n"]))
    expect run_command("types calls") == refused(1, "calls: line 3: the text isn't UTF-8")
  })
}

// A stray first byte, a stray later one, an overlong newline, a surrogate, and cut-off characters.
const bad_bytes: List<List<u8>> = [
  [0xfc],
  [0x80],
  [0xc0, 0x8a],
  [0xed, 0xa0, 0x80],
  [0xc3],
  [0xe2, 0x82],
  [0xf0, 0x9f, 0x98],
]

test "the first bad byte's line is named, wherever it is in either input" (before: List<Filler>)
    with scenarios {
  (start, breaks) = each(("", 0), ("Genève €", 0), ("voice,,,\"a\r\n\nb", 2))
  above = "\u{feff}type,start,duration,note\n{before.map(filler => filler.text).join("")}{start}"
  reason = "line {2 + before.sum(filler => filler.lines) + breaks}: the text isn't UTF-8"
  with_tool(() => {
    for bad in bad_bytes {
      for input in [concat([above, bad]), concat([above, bad, "\n\n", bad, "\n"])] {
        write_file("bad", input)
        expect run_command("bad calls") == refused(1, "bad: {reason}")
        expect run_command("types bad") == refused(1, "bad: {reason}")
        expect run_command("types -", input: input) == refused(1, "-: {reason}")
      }
    }
  })
}

test "a name can't forge a line of the report or of an error" with scenarios {
  with_tool(() => {
    name = "\"a\nb\u{1b}\""
    calls = calls_csv("{name},2027-01-04T09:00:00Z,3600")
    expect run_command("types -", input: calls)
      == refused(1, `-: line 2: type "a\x0ab\x1b" isn't one of the call types`)
    write_file("types", types_csv("{name},1,20%"))
    expect run_command("types -", input: calls).stdout.lines()[6..]
      == ["a\u{fffd}b\u{fffd}  20.0000%     20%  met"]
  })
}
