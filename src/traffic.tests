// The hour in these tests runs from 1000 to 4600.
fn inside(start: Time, duration: Size) -> Int { Call { start, duration }.seconds_inside(1000) }

test "a call inside the hour counts whole" {
  expect inside(2000, 90) == 90
  expect inside(1000, 3600) == 3600
  expect inside(2000, 0) == 0
}

test "a call that crosses an edge counts only its seconds inside" {
  expect inside(970, 100) == 70
  expect inside(4599, 100) == 1
  expect inside(0, 1 << 56) == 3600
}

test "a call that only touches the hour counts for nothing" {
  expect inside(900, 100) == 0
  expect inside(4600, 100) == 0
}

test "a load adds up the seconds of its calls" {
  calls: List<Call> = [
    Call { start: 4500, duration: 500 },
    Call { start: 970, duration: 100 },
    Call { start: 9000, duration: 60 },
  ]
  expect Stream { width: 6, calls }.load(1000) == Load { width: 6, seconds: 170 }
  expect Stream { width: 6 }.load(1000) == Load { width: 6, seconds: 0 }
}
