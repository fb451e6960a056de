// What each heading and cell that --every-hour adds has to say, in terms of the surveys.
part of report

// The link for every hour shows no miss, and any smaller one does. The report also names an hour
// that needs its last channel.
pub proof fn advice_for_every_hour_is_consistent(
  added: PeriodReport,
  types: [CallType],
  period: Period,
  capacity: Size?,
  trunk_size: TrunkSize?,
  with_fractions: Bool,
) {
  require is_period_for(period, targets_of(types), capacity, trunk_size)
  require shows_period(added, types, period, with_fractions)
  claim every i in 0..types.size { added.smallest.rows[i + 1][3] == "met" }
  claim (added.first_miss is none) == (period.smallest.capacity == 0)
  claim if capacity is some(asked) and asked < period.smallest.capacity {
    added.asked is some(section) and any i in 0..types.size { section.rows[i + 1][3] == "missed" }
  }

  survey.counts_agree(period.smallest, period.hours, targets_of(types))
  if period.asked is some(asked) { survey.counts_agree(asked, period.hours, targets_of(types)) }
}

spec fn shows_period(
  added: PeriodReport,
  types: [CallType],
  period: Period,
  with_fractions: Bool,
) -> Bool {
  shows_period_recommendation(added.smallest, types, period, with_fractions)
    and (if period.asked is some(asked) {
      added.asked is some(section)
        and shows_period_judgment(section, types, period, asked, with_fractions)
    } else {
      added.asked is none
    })
    and if period.smallest.first_miss_below is some(at) {
      at < period.hours.size
        and added.first_miss is some(section)
        and shows_missed_hour(section, types, period.hours[at])
    } else {
      added.first_miss is none
    }
}

spec fn shows_period_judgment(
  section: Section,
  types: [CallType],
  period: Period,
  asked: Survey,
  with_fractions: Bool,
) -> Bool {
  subject = "A link of " + in_channels(asked.capacity)
  ending = decimal_with_commas(period.hours.size) + " hours.\n"
  shows_outcomes(section.rows, types, period.hours, asked, with_fractions)
    and if asked.hours_missed == 0 {
      section.heading == subject + " meets every target in all " + ending and section.footer == ""
    } else {
      section.heading
          == subject
            + " misses a target in "
            + decimal_with_commas(asked.hours_missed)
            + " of "
            + ending
        and section.footer
          == if asked.capacity > period.smallest.capacity {
            "A smaller link meets every target in every hour.\n"
          } else {
            ""
          }
    }
}

spec fn shows_period_recommendation(
  section: Section,
  types: [CallType],
  period: Period,
  with_fractions: Bool,
) -> Bool {
  (count, size) = (decimal_with_commas(period.hours.size), in_channels(period.smallest.capacity))
  section.heading
      == "The smallest link that meets every target in all " + count + " hours has " + size + ".\n"
    and shows_outcomes(section.rows, types, period.hours, period.smallest, with_fractions)
    and shows_order(section.footer, period.order, period.smallest.capacity)
}

spec fn shows_missed_hour(section: Section, types: [CallType], missed: Hour) -> Bool {
  start = time.timestamp_text(missed.start, "", 0)
  section.heading
      == "One channel fewer first misses a target in the hour that starts at " + start + ".\n"
    and shows_loads(section.rows, types, missed.loads)
    and section.footer == ""
}

spec fn shows_outcomes(
  rows: [List<Text>],
  types: [CallType],
  hours: [Hour],
  shown: Survey,
  with_fractions: Bool,
) -> Bool {
  rows.size == types.size + 1
    and types.size <= shown.outcomes.size
    and (if with_fractions {
      rows[0]
        == ["type", "refused", "target", "verdict", "hours missed", "worst hour", "refused exactly"]
    } else {
      rows[0] == ["type", "refused", "target", "verdict", "hours missed", "worst hour"]
    })
    and every i in 0..types.size {
      is_outcome_row(rows[i + 1], types[i], hours, shown.outcomes[i], with_fractions)
    }
}

spec fn is_outcome_row(
  row: [Text],
  call_type: CallType,
  hours: [Hour],
  outcome: Outcome,
  with_fractions: Bool,
) -> Bool {
  (refused, total) = (outcome.worst_odds.numerator.value(), outcome.worst_odds.denominator.value())
  row.size == (if with_fractions { 7 } else { 6 })
    and row[0] == call_type.name
    and row[1] == as_percent(refused, total)
    and row[2] == call_type.target_as_written
    and row[3] == (if outcome.hours_missed == 0 { "met" } else { "missed" })
    and row[4] == decimal_with_commas(outcome.hours_missed)
    and outcome.worst_hour < hours.size
    and row[5] == time.timestamp_text(hours[outcome.worst_hour].start, "", 0)
    and (not with_fractions or spells_fraction(row[6], refused, total))
}
