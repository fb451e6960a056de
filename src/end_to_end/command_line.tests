// A wrong command line stops the run with exit code 2.
import server/scenarios { run_command }
import ../main { refused, with_tool }

test "a missing file or operand exits with 2" with scenarios {
  with_tool(() => {
    expect run_command("types gone") == refused(2, `"gone": no such file or folder`)
    expect run_command("types").exit_code == 2
  })
}

test "a capacity can't be negative" with scenarios {
  with_tool(() => { expect run_command("types calls -c -1").exit_code == 2 })
}

test "a trunk's size has to be a whole number, at least 1" with scenarios {
  with_tool(() => {
    size = each(" 0", " -24", " 1.5", " 24.0", " 2,016", " T1", "=", "")
    ended = run_command("types calls --trunk{size}")
    expect ended.exit_code == 2 and ended.stdout == ""
    expect ended.stderr.lines()[0].contains("--trunk")
  })
}

test "--capacity or --trunk can't be given twice, in any spelling" with scenarios {
  capacities = ["-c 3", "-c3", "--capacity 30", "--capacity=3", "-c x"]
  trunks = ["--trunk 24", "--trunk=24", "--trunk 30", "--trunk 0", "--trunk x"]
  (name, spellings) = each(("--capacity", capacities), ("--trunk", trunks))
  (first, second) = (each(spellings), each(spellings))
  with_tool(() => {
    for args in ["types calls {first} {second}", "{first} types --exact calls {second}"] {
      expect run_command(args) == refused(2, "{name} was given twice (see --help)")
    }
  })
}

test "repeating --exact or --every-hour changes nothing" with scenarios {
  flag = each("--exact", "--every-hour")
  with_tool(() => {
    once = run_command("types calls {flag}")
    expect once.exit_code == 0 and run_command("types calls {flag} {flag}") == once
  })
}
