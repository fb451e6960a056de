// The sections that --every-hour adds.
part of report

fn period_report(types: [CallType], period: Period, with_fractions: Bool) -> PeriodReport {
  claim shows_period(result, types, period, with_fractions)

  PeriodReport {
    asked: period.asked.map(asked => period_judgment(types, period, asked, with_fractions)),
    smallest: period_recommendation(types, period, with_fractions),
    first_miss: period.smallest.first_miss_below.map(at => missed_hour(types, period.hours[at])),
  }
}

fn period_judgment(
  types: [CallType],
  period: Period,
  asked: Survey,
  with_fractions: Bool,
) -> Section {
  claim shows_period_judgment(result, types, period, asked, with_fractions)

  is_met = asked.hours_missed == 0
  verdict = if is_met {
    "meets every target in all"
  } else {
    "misses a target in {asked.hours_missed.with_commas()} of"
  }

  Section {
    heading: "A link of {channels(asked.capacity)} {verdict} {period.hours.size.with_commas()} hours.\n",
    rows: outcome_table(types, period.hours, asked, with_fractions),
    footer: if not is_met and asked.capacity > period.smallest.capacity {
      "A smaller link meets every target in every hour.\n"
    } else {
      ""
    },
  }
}

fn period_recommendation(types: [CallType], period: Period, with_fractions: Bool) -> Section {
  claim shows_period_recommendation(result, types, period, with_fractions)

  (count, size) = (period.hours.size.with_commas(), channels(period.smallest.capacity))
  Section {
    heading: "The smallest link that meets every target in all {count} hours has {size}.\n",
    rows: outcome_table(types, period.hours, period.smallest, with_fractions),
    footer: order_lines(period.order, period.smallest.capacity),
  }
}

fn missed_hour(types: [CallType], missed: Hour) -> Section {
  claim shows_missed_hour(result, types, missed)

  start = timestamp(missed.start)
  Section {
    heading: "One channel fewer first misses a target in the hour that starts at {start}.\n",
    rows: load_table(types, missed.loads),
  }
}

fn outcome_table(
  types: [CallType],
  hours: [Hour],
  shown: Survey,
  with_fractions: Bool,
) -> List<List<Text>> {
  claim shows_outcomes(result, types, hours, shown, with_fractions)

  var rows: List<List<Text>> = [
    ["type", "refused", "target", "verdict", "hours missed", "worst hour"],
  ]
  if with_fractions { rows[0].push("refused exactly") }
  for i, call_type in types {
    rows.push(outcome_row(call_type, hours, shown.outcomes[i], with_fractions))
  }

  rows
}

fn outcome_row(
  call_type: CallType,
  hours: [Hour],
  outcome: Outcome,
  with_fractions: Bool,
) -> List<Text> {
  claim is_outcome_row(result, call_type, hours, outcome, with_fractions)

  var row: List<Text> = [
    call_type.name,
    outcome.worst_odds.percent(),
    call_type.target_as_written,
    if outcome.hours_missed == 0 { "met" } else { "missed" },
    outcome.hours_missed.with_commas(),
    timestamp(hours[outcome.worst_hour].start),
  ]
  if with_fractions { row.push(outcome.worst_odds.lowest_terms()) }
  row
}
