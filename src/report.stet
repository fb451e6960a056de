// Puts the results into words and tables for a person to read. This file puts the sections
// together, and has the wording that they share.
import time
import unicode
import ./fraction { Fraction, as_percent, four_places, spells_fraction }
import ./judged_hours { Hour }
import ./link { Link, total_weight, weight_short_of }
import ./order { Order, TrunkSize, is_order_for }
import ./period { Period, is_period_for }
import ./plan { Plan, is_plan_for, targets_of, without_orders }
import ./records { CallType }
import ./sizing { Target, is_enough, is_within }
import ./survey { Outcome, Survey, no_smaller_link_serves, serves_every_hour }
import ./traffic { Load, Time, seconds_per_hour }

part report/busiest_hour, report/orders, report/period, report/layout
part proofs/report, proofs/hour_report, proofs/order_report, proofs/period_report

// The first row names the columns.
pub data Section { heading: Text, rows: List<List<Text>>, footer: Text = "" }

pub data Report {
  busiest_hour: Section,
  asked: Section?,
  smallest: Section,
  every_hour: PeriodReport?,
}

pub data PeriodReport { asked: Section?, smallest: Section, first_miss: Section? }

pub fn make(types: [CallType], plan: Plan, with_fractions: Bool) -> Report {
  claim is_report_of(result, types, plan, with_fractions)

  Report {
    busiest_hour: hour_section(types, plan.busiest_hour),
    asked: plan.asked.map(asked => judgment(types, asked, plan.smallest.capacity, with_fractions)),
    smallest: recommendation(types, plan.smallest, plan.order, with_fractions),
    every_hour: plan.period.map(period => period_report(types, period, with_fractions)),
  }
}

fn load_table(types: [CallType], loads: [Load]) -> List<List<Text>> {
  claim shows_loads(result, types, loads)

  var rows: List<List<Text>> = [["type", "channels", "seconds", "erlangs", "exactly"]]
  for done, load in loads { rows.push(load_row(types[done].name, load)) }

  rows
}

fn load_row(name: Str, load: Load) -> List<Text> {
  claim is_load_row(result, name, load)

  erlangs = Fraction(load.seconds, seconds_per_hour)
  [name, "{load.width}", "{load.seconds}", erlangs.decimal(), erlangs.lowest_terms()]
}

fn timestamp(seconds: Time) -> Text {
  claim result == time.timestamp_text(seconds, "", 0)

  time.Timestamp.of(Moment.from_seconds(seconds)).format_fixed(0)
}

fn channels(capacity: Int) -> Text {
  claim result == in_channels(capacity)

  capacity.with_noun("channel", "channels")
}
