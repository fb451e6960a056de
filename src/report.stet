// Puts the results into words and tables for a person to read.
import time
import unicode
import ./fraction { Fraction, as_percent, four_places, spells_fraction }
import ./link { Link, total_weight, weight_short_of }
import ./plan { Plan, is_plan_for, serves_all }
import ./records { CallType }
import ./sizing { is_within }
import ./traffic { Load, Time, hour }

part proofs/report

// The first row names the columns.
pub data Section { heading: Text, rows: List<List<Text>>, footer: Text = "" }

pub data Report { busiest_hour: Section, asked: Section?, smallest: Section }

// Every heading and cell says what the plan does. The rules for each are in proofs/report.stet.
pub spec fn is_report_of(
  report: Report,
  types: [CallType],
  sized: Plan,
  with_fractions: Bool,
) -> Bool {
  shows_hour(report.busiest_hour, types, sized)
    and shows_recommendation(report.smallest, types, sized.smallest, with_fractions)
    and if sized.asked is some(asked) {
      report.asked is some(section)
        and shows_judgment(section, types, asked, sized.smallest.capacity, with_fractions)
    } else {
      report.asked is none
    }
}

// Nobody is sent to buy a link that misses a target, or told that a smaller one than that will do.
pub proof fn advice_is_consistent(
  report: Report,
  types: [CallType],
  sized: Plan,
  capacity: Size?,
  with_fractions: Bool,
) {
  require is_plan_for(sized, types, capacity), is_report_of(report, types, sized, with_fractions)
  claim every i in 0..types.size { report.smallest.rows[i + 1][3] == "met" }
  claim if capacity is some(asked) and asked < sized.smallest.capacity {
    report.asked is some(section) and any i in 0..types.size { section.rows[i + 1][3] == "missed" }
  }
}

pub fn make(types: [CallType], sized: Plan, with_fractions: Bool) -> Report {
  proved require has_widths_of(sized.smallest, types)
  proved require if sized.asked is some(asked) { has_widths_of(asked, types) }
  claim is_report_of(result, types, sized, with_fractions)

  Report {
    busiest_hour: busiest_hour(types, sized),
    asked: sized.asked.map(
      asked => judgment(types, asked, sized.smallest.capacity, with_fractions)
    ),
    smallest: recommendation(types, sized.smallest, with_fractions),
  }
}

pub fn Report.text(self) -> Text {
  var sections: List<Text> = [@busiest_hour.text([:left, :right, :right, :right])]
  if @asked is some(asked) { sections.push(asked.text([:left, :right, :right])) }
  sections.push(@smallest.text([:left, :right, :right]))
  sections.join("\n")
}

fn Section.text(self, alignments: [unicode.Align]) -> Text {
  @heading + unicode.format_table(@rows, alignments) + @footer
}

fn busiest_hour(types: [CallType], sized: Plan) -> Section {
  proved require has_widths_of(sized.smallest, types)
  claim shows_hour(result, types, sized)

  loads = sized.smallest.loads
  var rows: List<List<Text>> = [["type", "channels", "seconds", "erlangs", "exactly"]]
  for done, load in loads { rows.push(load_row(types[done].name, load)) }

  Section { heading: "The busiest hour starts at {timestamp(sized.hour_start)}.\n", rows }
}

fn timestamp(seconds: Time) -> Text {
  claim result == time.timestamp_text(seconds, "", 0)

  time.Timestamp.of(Moment.from_seconds(seconds)).format_fixed(0)
}

fn load_row(name: Str, load: Load) -> List<Text> {
  claim is_load_row(result, name, load)

  erlangs = Fraction(load.seconds, hour)
  [name, "{load.width}", "{load.seconds}", erlangs.decimal(), erlangs.lowest_terms()]
}

fn judgment(types: [CallType], asked: Link, smallest: Size, with_fractions: Bool) -> Section {
  proved require has_widths_of(asked, types)
  claim shows_judgment(result, types, asked, smallest, with_fractions)

  is_enough = sizing.meets_all(asked, types.map(call_type => call_type.target))
  verdict = if is_enough { "meets" } else { "doesn't meet" }
  Section {
    heading: "A link of {channels(asked)} {verdict} every target.\n",
    rows: odds_table(types, asked, with_fractions),
    footer: if not is_enough and asked.capacity > smallest { smaller_link_does } else { "" },
  }
}

const smaller_link_does =
  "A smaller link does: this one lets in more calls of some widths, which crowd out the others.\n"

fn recommendation(types: [CallType], smallest: Link, with_fractions: Bool) -> Section {
  claim shows_recommendation(result, types, smallest, with_fractions)

  Section {
    heading: "The smallest link that meets every target has {channels(smallest)}.\n",
    rows: odds_table(types, smallest, with_fractions),
  }
}

fn channels(shown: Link) -> Text {
  claim result == in_channels(shown.capacity)

  shown.capacity.with_noun("channel", "channels")
}

fn odds_table(types: [CallType], shown: Link, with_fractions: Bool) -> List<List<Text>> {
  claim shows_odds(result, types, shown, with_fractions)

  var rows: List<List<Text>> = [["type", "refused", "target", "verdict"]]
  if with_fractions { rows[0].push("refused exactly") }
  for call_type in types { rows.push(odds_row(call_type, shown, with_fractions)) }

  rows
}

fn odds_row(call_type: CallType, shown: Link, with_fractions: Bool) -> List<Text> {
  claim is_odds_row(result, call_type, shown, with_fractions)

  odds = shown.blocking(call_type.stream.width)
  verdict = if odds.is_at_most(call_type.target) { "met" } else { "missed" }
  var row: List<Text> = [call_type.name, odds.percent(), call_type.target_as_written, verdict]
  if with_fractions { row.push(odds.lowest_terms()) }
  row
}
