// What a whole report has to say, and the terms that its sections share.
part of report

// Every heading and cell says what the plan does. The rules for each section are in
// hour_report.stet, order_report.stet and period_report.stet.
pub spec fn is_report_of(
  report: Report,
  types: [CallType],
  plan: Plan,
  with_fractions: Bool,
) -> Bool {
  shows_hour(report.busiest_hour, types, plan.busiest_hour)
    and shows_recommendation(report.smallest, types, plan.smallest, plan.order, with_fractions)
    and (if plan.period is some(period) {
      report.every_hour is some(added) and shows_period(added, types, period, with_fractions)
    } else {
      report.every_hour is none
    })
    and if plan.asked is some(asked) {
      report.asked is some(section)
        and shows_judgment(section, types, asked, plan.smallest.capacity, with_fractions)
    } else {
      report.asked is none
    }
}

spec fn shows_loads(rows: [List<Text>], types: [CallType], loads: [Load]) -> Bool {
  rows.size == loads.size + 1
    and loads.size <= types.size
    and rows[0] == ["type", "channels", "seconds", "erlangs", "exactly"]
    and every i in 0..loads.size { is_load_row(rows[i + 1], types[i].name, loads[i]) }
}

spec fn is_load_row(row: [Text], name: Str, load: Load) -> Bool {
  row.size == 5
    and row[0] == name
    and row[1] == signed_decimal(load.width)
    and row[2] == signed_decimal(load.seconds)
    and row[3] == four_places(load.seconds, 3600)
    and spells_fraction(row[4], load.seconds, 3600)
}

spec fn in_channels(count: Int) -> [u8] {
  decimal_with_commas(count) + if count == 1 { " channel" } else { " channels" }
}
