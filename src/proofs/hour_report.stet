// What each heading and cell on the busiest hour has to say, in terms of the exact weights.
part of report

// Nobody is sent to buy a link that misses a target, or told that a smaller one than that will do.
pub proof fn advice_is_consistent(
  report: Report,
  types: [CallType],
  plan: Plan,
  capacity: Size?,
  trunk_size: TrunkSize?,
  with_fractions: Bool,
) {
  require is_plan_for(plan, types, capacity, trunk_size)
  require is_report_of(report, types, plan, with_fractions)
  claim every i in 0..types.size { report.smallest.rows[i + 1][3] == "met" }
  claim if capacity is some(asked) and asked < plan.smallest.capacity {
    report.asked is some(section) and any i in 0..types.size { section.rows[i + 1][3] == "missed" }
  }

  // The verdicts agree with the heading above them, which goes by `is_enough`.
  claim if plan.asked is some(asked) and report.asked is some(section) {
    is_enough(asked.loads, targets_of(types), asked.capacity)
      == every i in 0..types.size { section.rows[i + 1][3] == "met" }
  }
}

spec fn shows_hour(section: Section, types: [CallType], busiest_hour: Hour) -> Bool {
  start = time.timestamp_text(busiest_hour.start, "", 0)
  section.heading == "The busiest hour starts at " + start + ".\n"
    and shows_loads(section.rows, types, busiest_hour.loads)
    and section.footer == ""
}

spec fn shows_judgment(
  section: Section,
  types: [CallType],
  asked: Link,
  smallest: Int,
  with_fractions: Bool,
) -> Bool {
  subject = "A link of " + in_channels(asked.capacity)
  shows_odds(section.rows, types, asked, with_fractions)
    and if is_enough(asked.loads, targets_of(types), asked.capacity) {
      section.heading == subject + " meets every target.\n" and section.footer == ""
    } else {
      section.heading == subject + " doesn't meet every target.\n"
        and section.footer
          == if asked.capacity > smallest {
            "A smaller link does: this one lets in more calls of some widths, "
              + "which crowd out the others.\n"
          } else {
            ""
          }
    }
}

spec fn shows_recommendation(
  section: Section,
  types: [CallType],
  smallest: Link,
  ordered: Order?,
  with_fractions: Bool,
) -> Bool {
  section.heading
      == "The smallest link that meets every target has " + in_channels(smallest.capacity) + ".\n"
    and shows_odds(section.rows, types, smallest, with_fractions)
    and shows_order(section.footer, ordered, smallest.capacity)
}

spec fn shows_odds(
  rows: [List<Text>],
  types: [CallType],
  shown: Link,
  with_fractions: Bool,
) -> Bool {
  rows.size == types.size + 1
    and (if with_fractions {
      rows[0] == ["type", "refused", "target", "verdict", "refused exactly"]
    } else {
      rows[0] == ["type", "refused", "target", "verdict"]
    })
    and every i in 0..types.size { is_odds_row(rows[i + 1], types[i], shown, with_fractions) }
}

// The verdict comes from the exact odds, and not from the rounded ones beside it.
spec fn is_odds_row(row: [Text], call_type: CallType, shown: Link, with_fractions: Bool) -> Bool {
  width = call_type.stream.width
  refused = weight_short_of(shown.loads, shown.capacity, width)
  total = total_weight(shown.loads, shown.capacity)
  is_met = is_within(shown.loads, shown.capacity, width, call_type.target)
  row.size == (if with_fractions { 5 } else { 4 })
    and row[0] == call_type.name
    and row[1] == as_percent(refused, total)
    and row[2] == call_type.target_as_written
    and row[3] == (if is_met { "met" } else { "missed" })
    and (not with_fractions or spells_fraction(row[4], refused, total))
}
