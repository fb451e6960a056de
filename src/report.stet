// Puts the results into words and tables for a person to read.
import time
import unicode
import ./fraction { Fraction, as_percent, four_places, spells_fraction }
import ./judged_hours { Hour }
import ./link { Link, total_weight, weight_short_of }
import ./order { Order, TrunkSize, is_order_for }
import ./period { Period, is_period_for }
import ./plan { Plan, is_plan_for, targets_of, without_orders }
import ./records { CallType }
import ./sizing { Target, is_enough, is_within }
import ./survey { Outcome, Survey, no_smaller_link_serves, serves_every_hour }
import ./traffic { Load, Time, hour }

part proofs/report, proofs/hour_report, proofs/order_report, proofs/period_report

// The first row names the columns.
pub data Section { heading: Text, rows: List<List<Text>>, footer: Text = "" }

pub data Report {
  busiest_hour: Section,
  asked: Section?,
  smallest: Section,
  every_hour: PeriodReport?,
}

pub data PeriodReport { asked: Section?, smallest: Section, first_miss: Section? }

pub fn make(types: [CallType], sized: Plan, with_fractions: Bool) -> Report {
  claim is_report_of(result, types, sized, with_fractions)

  Report {
    busiest_hour: hour_section(types, sized.busiest_hour),
    asked: sized.asked.map(
      asked => judgment(types, asked, sized.smallest.capacity, with_fractions)
    ),
    smallest: recommendation(types, sized.smallest, sized.order, with_fractions),
    every_hour: sized.period.map(whole => period_report(types, whole, with_fractions)),
  }
}

const load_columns: List<unicode.Align> = [:left, :right, :right, :right]
const odds_columns: List<unicode.Align> = [:left, :right, :right]
const outcome_columns: List<unicode.Align> = [:left, :right, :right, :left, :right]

pub fn Report.text(self) -> Text {
  var sections: List<Text> = [@busiest_hour.text(load_columns)]
  if @asked is some(asked) { sections.push(asked.text(odds_columns)) }
  sections.push(@smallest.text(odds_columns))
  if @every_hour is some(every_hour) { sections.push(every_hour.text()) }
  sections.join("\n")
}

fn PeriodReport.text(self) -> Text {
  var sections = List<Text>()
  if @asked is some(asked) { sections.push(asked.text(outcome_columns)) }
  sections.push(@smallest.text(outcome_columns))
  if @first_miss is some(first_miss) { sections.push(first_miss.text(load_columns)) }
  sections.join("\n")
}

fn Section.text(self, alignments: [unicode.Align]) -> Text {
  @heading + unicode.format_table(@rows, alignments) + @footer
}

fn hour_section(types: [CallType], busiest_hour: Hour) -> Section {
  claim shows_hour(result, types, busiest_hour)

  Section {
    heading: "The busiest hour starts at {timestamp(busiest_hour.start)}.\n",
    rows: load_table(types, busiest_hour.loads),
  }
}

fn load_table(types: [CallType], loads: [Load]) -> List<List<Text>> {
  claim shows_loads(result, types, loads)

  var rows: List<List<Text>> = [["type", "channels", "seconds", "erlangs", "exactly"]]
  for done, load in loads { rows.push(load_row(types[done].name, load)) }

  rows
}

fn timestamp(seconds: Time) -> Text {
  claim result == time.timestamp_text(seconds, "", 0)

  time.Timestamp.of(Moment.from_seconds(seconds)).format_fixed(0)
}

fn load_row(name: Str, load: Load) -> List<Text> {
  claim is_load_row(result, name, load)

  erlangs = Fraction(load.seconds, hour)
  [name, "{load.width}", "{load.seconds}", erlangs.decimal(), erlangs.lowest_terms()]
}

fn judgment(types: [CallType], asked: Link, smallest: Size, with_fractions: Bool) -> Section {
  claim shows_judgment(result, types, asked, smallest, with_fractions)

  is_met = sizing.meets_all(asked, types.map(call_type => call_type.target))
  verdict = if is_met { "meets" } else { "doesn't meet" }
  Section {
    heading: "A link of {channels(asked.capacity)} {verdict} every target.\n",
    rows: odds_table(types, asked, with_fractions),
    footer: if not is_met and asked.capacity > smallest { smaller_link_does } else { "" },
  }
}

const smaller_link_does =
  "A smaller link does: this one lets in more calls of some widths, which crowd out the others.\n"

fn recommendation(
  types: [CallType],
  smallest: Link,
  ordered: Order?,
  with_fractions: Bool,
) -> Section {
  claim shows_recommendation(result, types, smallest, ordered, with_fractions)

  Section {
    heading: "The smallest link that meets every target has {channels(smallest.capacity)}.\n",
    rows: odds_table(types, smallest, with_fractions),
    footer: order_lines(ordered, smallest.capacity),
  }
}

fn order_lines(ordered: Order?, smallest: Size) -> Text {
  claim shows_order(result, ordered, smallest)

  shown = ordered else return ""
  trunks = shown.trunks.with_noun("trunk", "trunks")
  (size, total) = (channels(shown.trunk_size), channels(shown.channels()))
  line = "Order {trunks} of {size}, for a link of {total}.\n"
  if shown.trunks > smallest.ceil_div(shown.trunk_size) { line + fewer_would_miss } else { line }
}

const fewer_would_miss =
  "Fewer trunks would miss a target, even with more channels than the smallest link.\n"

fn channels(capacity: Int) -> Text {
  claim result == in_channels(capacity)

  capacity.with_noun("channel", "channels")
}

fn odds_table(types: [CallType], shown: Link, with_fractions: Bool) -> List<List<Text>> {
  claim shows_odds(result, types, shown, with_fractions)

  var rows: List<List<Text>> = [["type", "refused", "target", "verdict"]]
  if with_fractions { rows[0].push("refused exactly") }
  for call_type in types { rows.push(odds_row(call_type, shown, with_fractions)) }

  rows
}

fn odds_row(call_type: CallType, shown: Link, with_fractions: Bool) -> List<Text> {
  claim is_odds_row(result, call_type, shown, with_fractions)

  odds = shown.blocking(call_type.stream.width)
  verdict = if odds.is_at_most(call_type.target) { "met" } else { "missed" }
  var row: List<Text> = [call_type.name, odds.percent(), call_type.target_as_written, verdict]
  if with_fractions { row.push(odds.lowest_terms()) }
  row
}

fn period_report(types: [CallType], whole: Period, with_fractions: Bool) -> PeriodReport {
  claim shows_period(result, types, whole, with_fractions)

  PeriodReport {
    asked: whole.asked.map(asked => period_judgment(types, whole, asked, with_fractions)),
    smallest: period_recommendation(types, whole, with_fractions),
    first_miss: whole.smallest.first_miss_below.map(at => missed_hour(types, whole.hours[at])),
  }
}

fn period_judgment(
  types: [CallType],
  whole: Period,
  asked: Survey,
  with_fractions: Bool,
) -> Section {
  claim shows_period_judgment(result, types, whole, asked, with_fractions)

  is_met = asked.hours_missed == 0
  verdict = if is_met {
    "meets every target in all"
  } else {
    "misses a target in {asked.hours_missed.with_commas()} of"
  }

  Section {
    heading: "A link of {channels(asked.capacity)} {verdict} {whole.hours.size.with_commas()} hours.\n",
    rows: outcome_table(types, whole.hours, asked, with_fractions),
    footer: if not is_met and asked.capacity > whole.smallest.capacity {
      "A smaller link meets every target in every hour.\n"
    } else {
      ""
    },
  }
}

fn period_recommendation(types: [CallType], whole: Period, with_fractions: Bool) -> Section {
  claim shows_period_recommendation(result, types, whole, with_fractions)

  (count, size) = (whole.hours.size.with_commas(), channels(whole.smallest.capacity))
  Section {
    heading: "The smallest link that meets every target in all {count} hours has {size}.\n",
    rows: outcome_table(types, whole.hours, whole.smallest, with_fractions),
    footer: order_lines(whole.order, whole.smallest.capacity),
  }
}

fn missed_hour(types: [CallType], missed: Hour) -> Section {
  claim shows_missed_hour(result, types, missed)

  start = timestamp(missed.start)
  Section {
    heading: "One channel fewer first misses a target in the hour that starts at {start}.\n",
    rows: load_table(types, missed.loads),
  }
}

fn outcome_table(
  types: [CallType],
  hours: [Hour],
  shown: Survey,
  with_fractions: Bool,
) -> List<List<Text>> {
  claim shows_outcomes(result, types, hours, shown, with_fractions)

  var rows: List<List<Text>> = [
    ["type", "refused", "target", "verdict", "hours missed", "worst hour"],
  ]
  if with_fractions { rows[0].push("refused exactly") }
  for i, call_type in types {
    rows.push(outcome_row(call_type, hours, shown.outcomes[i], with_fractions))
  }

  rows
}

fn outcome_row(
  call_type: CallType,
  hours: [Hour],
  outcome: Outcome,
  with_fractions: Bool,
) -> List<Text> {
  claim is_outcome_row(result, call_type, hours, outcome, with_fractions)

  var row: List<Text> = [
    call_type.name,
    outcome.worst_odds.percent(),
    call_type.target_as_written,
    if outcome.hours_missed == 0 { "met" } else { "missed" },
    outcome.hours_missed.with_commas(),
    timestamp(hours[outcome.worst_hour].start),
  ]
  if with_fractions { row.push(outcome.worst_odds.lowest_terms()) }
  row
}
