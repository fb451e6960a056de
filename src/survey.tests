import ./samples

// One channel refuses seconds / (3600 + seconds) of the calls.
test "the worst hour is the earliest of those with the highest odds" {
  hours = samples.hours_of([1], [[900], [3600], [901], [3600]])
  outcome = make(hours, [Fraction(1, 5)], 1).outcomes[0]
  expect outcome.worst_odds.lowest_terms() == "1/2"
  expect (outcome.worst_hour, outcome.hours_missed) == (1, 3)
}

test "odds that no float could tell apart still decide the worst hour and the count" {
  seconds = 1 << 50
  hours = samples.hours_of([1], [[seconds], [seconds + 1], [seconds]])
  outcome = make(hours, [Fraction(seconds, 3600 + seconds)], 1).outcomes[0]
  expect (outcome.worst_hour, outcome.hours_missed) == (1, 1)
}

test "an hour is missed once, however many types miss in it" {
  hours = samples.hours_of([1, 2], [[1, 0], [360, 0], [0, 3600]])
  survey = make(hours, [Fraction(1, 100), Fraction(1, 100)], 2)
  expect survey.outcomes.map(outcome => outcome.hours_missed) == [1, 2]
  expect survey.hours_missed == 2
}

test "a type that's never refused, or always, has its worst hour first" {
  hours = samples.hours_of([1, 6, 8], [[0, 60, 0], [0, 3600, 0]])
  survey = make(hours, [Fraction(1, 2), Fraction(1, 2), Fraction(1, 2)], 7)
  expect survey.outcomes.map(outcome => outcome.worst_odds.lowest_terms()) == ["0", "1/2", "1"]
  expect survey.outcomes.map(outcome => outcome.worst_hour) == [0, 1, 0]
}

test "a lone miss is found wherever it falls among the batches" {
  count = each(batch_size, 2 * batch_size + 1)
  lone = each(0..count)
  hours = samples.hours_of(
    [1],
    List.filled_by(count, at => List.filled(1, if at == lone { 3600 } else { 1 })),
  )
  survey = make(hours, [Fraction(1, 5)], 1)
  expect (survey.hours_missed, survey.outcomes[0].worst_hour) == (1, lone)
  expect make(hours, [Fraction(1, 5)], 2).first_miss_below == lone
}
