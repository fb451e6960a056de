// The sections on the busiest hour: its loads, the link that was asked about and the smallest link.
part of report

fn hour_section(types: [CallType], busiest_hour: Hour) -> Section {
  claim shows_hour(result, types, busiest_hour)

  Section {
    heading: "The busiest hour starts at {timestamp(busiest_hour.start)}.\n",
    rows: load_table(types, busiest_hour.loads),
  }
}

fn judgment(types: [CallType], asked: Link, smallest: Size, with_fractions: Bool) -> Section {
  claim shows_judgment(result, types, asked, smallest, with_fractions)

  is_met = sizing.meets_all(asked, types.map(call_type => call_type.target))
  verdict = if is_met { "meets" } else { "doesn't meet" }
  Section {
    heading: "A link of {channels(asked.capacity)} {verdict} every target.\n",
    rows: odds_table(types, asked, with_fractions),
    footer: if not is_met and asked.capacity > smallest { smaller_link_does } else { "" },
  }
}

const smaller_link_does =
  "A smaller link does: this one lets in more calls of some widths, which crowd out the others.\n"

fn recommendation(
  types: [CallType],
  smallest: Link,
  ordered: Order?,
  with_fractions: Bool,
) -> Section {
  claim shows_recommendation(result, types, smallest, ordered, with_fractions)

  Section {
    heading: "The smallest link that meets every target has {channels(smallest.capacity)}.\n",
    rows: odds_table(types, smallest, with_fractions),
    footer: order_lines(ordered, smallest.capacity),
  }
}

fn odds_table(types: [CallType], shown: Link, with_fractions: Bool) -> List<List<Text>> {
  claim shows_odds(result, types, shown, with_fractions)

  var rows: List<List<Text>> = [["type", "refused", "target", "verdict"]]
  if with_fractions { rows[0].push("refused exactly") }
  for call_type in types { rows.push(odds_row(call_type, shown, with_fractions)) }

  rows
}

fn odds_row(call_type: CallType, shown: Link, with_fractions: Bool) -> List<Text> {
  claim is_odds_row(result, call_type, shown, with_fractions)

  odds = shown.blocking(call_type.stream.width)
  verdict = if odds.is_at_most(call_type.target) { "met" } else { "missed" }
  var row: List<Text> = [call_type.name, odds.percent(), call_type.target_as_written, verdict]
  if with_fractions { row.push(odds.lowest_terms()) }
  row
}
