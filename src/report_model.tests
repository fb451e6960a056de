// A slow model of the whole report, for three call types. Second 0 is 2027-01-04T00:00:00Z.
import ./fraction { Fraction }
import ./judged_hours { Hour }
import ./model
import ./traffic { Load, Stream }

// The names aren't in alphabetical order, and one starts with another.
pub const names: List<Text> = ["voice", "fax", "voice2"]

// A case's calls start and last under these many seconds, so the models know where to stop.
pub const start_below = 18_000
pub const duration_below = 5400
const end = start_below + duration_below

// Each type's target is in tenths of a percent.
pub data Case { streams: List<Stream>, targets: List<Int>, capacity: Int }

pub fn clock(second: Int, hours_east: Int) -> Text {
  (hours, minutes) = (second / 3600 + hours_east, second / 60 % 60)
  "2027-01-04T{hours.zero_pad(2)}:{minutes.zero_pad(2)}:{(second % 60).zero_pad(2)}"
}

pub fn written(target: Int) -> Text { "{target / 10}.{target % 10}%" }

fn Case.is_met(self, loads: [Load], capacity: Int, i: Int) -> Bool {
  odds = model.blocking(loads, capacity, loads[i].width)
  odds.numerator.mul_int(1000).compare(odds.denominator.mul_int(@targets[i])) <= 0
}

fn Case.is_enough(self, loads: [Load], capacity: Int) -> Bool {
  [0, 1, 2].all(i => @is_met(loads, capacity, i))
}

fn Case.odds_table(self, loads: [Load], capacity: Int) -> Text {
  var text = "type refused target verdict refused exactly\n"
  for i, load in loads {
    odds = model.blocking(loads, capacity, load.width)
    verdict = if @is_met(loads, capacity, i) { "met" } else { "missed" }
    text += "{names[i]} {odds.percent()} {written(@targets[i])} {verdict} {odds.lowest_terms()}\n"
  }

  text
}

// Tries 0, 1, 2... trunks, given the loads of each hour that they have to serve.
fn Case.order_lines(self, hours: [List<Load>], smallest: Int, trunk_size: Int?) -> Text {
  size = trunk_size else return ""
  var trunks = 0, total = 0
  while not hours.all(loads => @is_enough(loads, total)) {
    (trunks, total) = (trunks + 1, total + size)
  }

  warning = if hours.all(loads => @is_enough(loads, smallest.round_up(size))) {
    ""
  } else {
    "Fewer trunks would miss a target, even with more channels than the smallest link.\n"
  }

  "Order {trunks.with_noun("trunk")} of {size.with_noun("channel")}, "
    + "for a link of {total.with_noun("channel")}.\n{warning}"
}

// The report by the slow models, with one space between columns.
pub fn Case.report(self, trunk_size: Int?) -> Text? {
  start = try model.find_busiest_start(@streams, end)
  var text = "The busiest hour starts at {clock(start, 0)}Z.\n", loads = List<Load>()
  text += "type channels seconds erlangs exactly\n"
  for i, stream in @streams {
    var seconds = 0
    for call in stream.calls {
      for second in call.start..call.start + call.duration {
        if start <= second < start + 3600 { seconds += 1 }
      }
    }

    loads.push(Load { width: stream.width, seconds })
    erlangs = Fraction(seconds, 3600)
    text += "{names[i]} {stream.width} {seconds} {erlangs.decimal()} {erlangs.lowest_terms()}\n"
  }

  var smallest = 0
  while not @is_enough(loads, smallest) { smallest += 1 }
  verdict = if @is_enough(loads, @capacity) { "meets" } else { "doesn't meet" }
  text += "\nA link of {@capacity.with_noun("channel")} {verdict} every target.\n"
  text += @odds_table(loads, @capacity)
  if @capacity > smallest and not @is_enough(loads, @capacity) {
    text += "A smaller link does: this one lets in more calls of some widths, "
    text += "which crowd out the others.\n"
  }

  text += "\nThe smallest link that meets every target has {smallest.with_noun("channel")}.\n"
  text + @odds_table(loads, smallest) + @order_lines([loads], smallest, trunk_size)
}

fn Case.outcome_table(self, hours: [Hour], capacity: Int) -> Text {
  var text = "type refused target verdict hours missed worst hour refused exactly\n"
  for i, stream in @streams {
    odds = hours.map(hour => model.blocking(hour.loads, capacity, stream.width))
    at = odds.find_where(high => odds.all(low => low.is_at_most(high)))
      else panic("there's an hour")
    missed = hours.count(hour => not @is_met(hour.loads, capacity, i))
    verdict = if @is_met(hours[at].loads, capacity, i) { "met" } else { "missed" }
    text += "{names[i]} {odds[at].percent()} {written(@targets[i])} {verdict} {missed} "
    text += "{start_of(hours[at])} {odds[at].lowest_terms()}\n"
  }

  text
}

fn start_of(hour: Hour) -> Text {
  if hour.start < 0 {
    "2027-01-03T23:{60 + hour.start / 60}:00Z"
  } else {
    "{clock(hour.start, 0)}Z"
  }
}

// What --every-hour adds to the report, in the same form.
pub fn Case.added_sections(self, trunk_size: Int?) -> Text {
  busiest_start = model.find_busiest_start(@streams, end) else panic("there's a report")
  hours = model.hours_to_judge(@streams, busiest_start, end)
  var smallest = 0
  while not hours.all(hour => @is_enough(hour.loads, smallest)) { smallest += 1 }
  missed = hours.count(hour => not @is_enough(hour.loads, @capacity))
  verdict = if missed > 0 { "misses a target in {missed} of" } else { "meets every target in all" }
  var text = "\nA link of {@capacity.with_noun("channel")} {verdict} {hours.size} hours.\n"
  text += @outcome_table(hours, @capacity)
  if missed > 0 and @capacity > smallest {
    text += "A smaller link meets every target in every hour.\n"
  }

  text += "\nThe smallest link that meets every target in all {hours.size} hours "
  text += "has {smallest.with_noun("channel")}.\n{@outcome_table(hours, smallest)}"
  text += @order_lines(hours.map(hour => hour.loads), smallest, trunk_size)
  if smallest == 0 { return text }

  first =
    hours.first_where(hour => not @is_enough(hour.loads, smallest - 1)) else panic("it's too small")
  text += "\nOne channel fewer first misses a target in the hour that starts at {start_of(first)}.\n"
  text += "type channels seconds erlangs exactly\n"
  for i, load in first.loads {
    erlangs = Fraction(load.seconds, 3600)
    text += "{names[i]} {load.width} {load.seconds} {erlangs.decimal()} {erlangs.lowest_terms()}\n"
  }

  text
}
