// Lays out the results for a person to read.
import time
import unicode
import ./fraction { Fraction }
import ./link { Link }
import ./plan { Plan }
import ./records { CallType }
import ./sizing
import ./traffic { hour }

pub fn write(types: [CallType], sized: Plan, with_fractions: Bool) -> Text {
  var sections: List<Text> = [busiest_hour(types, sized)]
  if sized.asked is some(asked) {
    sections.push(judgment(types, sized.smallest, asked, with_fractions))
  }

  sections.push(recommendation(types, sized.smallest, with_fractions))
  sections.join("\n")
}

fn busiest_hour(types: [CallType], sized: Plan) -> Text {
  var rows: List<List<Text>> = [["type", "channels", "seconds", "erlangs", "exactly"]]
  for i, load in sized.smallest.loads {
    erlangs = Fraction(load.seconds, hour)
    rows.push([
      types[i].name,
      "{load.width}",
      "{load.seconds}",
      erlangs.decimal(),
      erlangs.lowest_terms(),
    ])
  }

  start = time.Timestamp.of(Moment.from_seconds(sized.hour_start))
  "The busiest hour starts at {start}.\n"
    + unicode.format_table(rows, [:left, :right, :right, :right])
}

fn judgment(types: [CallType], smallest: Link, asked: Link, with_fractions: Bool) -> Text {
  is_enough = sizing.meets_all(asked, types.map(call_type => call_type.target))
  verdict = if is_enough { "meets" } else { "doesn't meet" }
  var section = "A link of {channels(asked)} {verdict} every target.\n"
    + odds_table(types, asked, with_fractions)
  if not is_enough and asked.capacity > smallest.capacity {
    section += "A smaller link does: this one lets in more wide calls, which crowd out the others.\n"
  }

  section
}

fn recommendation(types: [CallType], smallest: Link, with_fractions: Bool) -> Text {
  "The smallest link that meets every target has {channels(smallest)}.\n"
    + odds_table(types, smallest, with_fractions)
}

fn channels(shown: Link) -> Text { shown.capacity.with_noun("channel", "channels") }

fn odds_table(types: [CallType], shown: Link, with_fractions: Bool) -> Text {
  var rows: List<List<Text>> = [["type", "refused", "target", "verdict"]]
  if with_fractions { rows[0].push("refused exactly") }
  for call_type in types {
    odds = shown.blocking(call_type.stream.width)
    verdict = if odds.is_at_most(call_type.target) { "met" } else { "missed" }
    var row: List<Text> = [call_type.name, odds.percent(), call_type.target_as_written, verdict]
    if with_fractions { row.push(odds.lowest_terms()) }
    rows.push(row)
  }

  unicode.format_table(rows, [:left, :right, :right])
}
