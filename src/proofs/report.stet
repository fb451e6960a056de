// What each heading and cell of a report has to say, in terms of the recurrence's exact weights.
part of report

spec fn shows_hour(section: Section, types: [CallType], busiest_hour: Hour) -> Bool {
  start = time.timestamp_text(busiest_hour.start, "", 0)
  section.heading == "The busiest hour starts at " + start + ".\n"
    and shows_loads(section.rows, types, busiest_hour.loads)
    and section.footer == ""
}

spec fn shows_loads(rows: [List<Text>], types: [CallType], loads: [Load]) -> Bool {
  rows.size == loads.size + 1
    and loads.size <= types.size
    and rows[0] == ["type", "channels", "seconds", "erlangs", "exactly"]
    and every i in 0..loads.size { is_load_row(rows[i + 1], types[i].name, loads[i]) }
}

spec fn is_load_row(row: [Text], name: Str, load: Load) -> Bool {
  row.size == 5
    and row[0] == name
    and row[1] == signed_decimal(load.width)
    and row[2] == signed_decimal(load.seconds)
    and row[3] == four_places(load.seconds, 3600)
    and spells_fraction(row[4], load.seconds, 3600)
}

spec fn shows_judgment(
  section: Section,
  types: [CallType],
  asked: Link,
  smallest: Int,
  with_fractions: Bool,
) -> Bool {
  subject = "A link of " + in_channels(asked.capacity)
  shows_odds(section.rows, types, asked, with_fractions)
    and if is_enough(asked.loads, targets_of(types), asked.capacity) {
      section.heading == subject + " meets every target.\n" and section.footer == ""
    } else {
      section.heading == subject + " doesn't meet every target.\n"
        and section.footer
          == if asked.capacity > smallest {
            "A smaller link does: this one lets in more calls of some widths, "
              + "which crowd out the others.\n"
          } else {
            ""
          }
    }
}

spec fn shows_recommendation(
  section: Section,
  types: [CallType],
  smallest: Link,
  ordered: Order?,
  with_fractions: Bool,
) -> Bool {
  section.heading
      == "The smallest link that meets every target has " + in_channels(smallest.capacity) + ".\n"
    and shows_odds(section.rows, types, smallest, with_fractions)
    and shows_order(section.footer, ordered, smallest.capacity)
}

spec fn shows_order(footer: [u8], ordered: Order?, smallest: Int) -> Bool {
  shown = ordered else return footer == ""
  footer == order_text(shown, shown.trunks > smallest.ceil_div(shown.trunk_size))
}

// The channels of an order are exactly its trunks times the trunk's size.
spec fn order_text(shown: Order, with_warning: Bool) -> [u8] {
  trunks = decimal_with_commas(shown.trunks) + if shown.trunks == 1 { " trunk" } else { " trunks" }
  (size, total) = (in_channels(shown.trunk_size), in_channels(shown.trunks * shown.trunk_size))
  line = "Order " + trunks + " of " + size + ", for a link of " + total + ".\n"
  if not with_warning { return line }
  line + "Fewer trunks would miss a target, even with more channels than the smallest link.\n"
}

// The capacity, rounded up to whole trunks of the order's size.
spec fn rounded_up(capacity: Int, ordered: Order) -> Int {
  capacity.ceil_div(ordered.trunk_size) * ordered.trunk_size
}

// The section ends with its order, which has the warning exactly when rounding up would miss.
spec fn has_fair_warning(
  section: Section,
  ordered: Order?,
  smallest: Int,
  hours: [Hour],
  targets: [Target],
) -> Bool {
  shown = ordered else return false
  would_miss = not serves_every_hour(hours, targets, rounded_up(smallest, shown))
  section.footer == order_text(shown, would_miss)
}

proof fn only_a_miss_adds_trunks(ordered: Order, smallest: Size, hours: [Hour], targets: [Target]) {
  require is_order_for(ordered, hours, targets, ordered.trunk_size)
  require no_smaller_link_serves(hours, targets, smallest)
  claim (ordered.trunks > smallest.ceil_div(ordered.trunk_size))
    == not serves_every_hour(hours, targets, rounded_up(smallest, ordered))

  least = smallest.ceil_div(ordered.trunk_size)
  prove 0 <= least <= ordered.trunks
  prove serves_every_hour(hours, targets, least * ordered.trunk_size) == (ordered.trunks == least)
}

spec fn differ_only_in_orders(ordered: Report, usual: Report) -> Bool {
  ordered.busiest_hour == usual.busiest_hour
    and ordered.asked == usual.asked
    and differ_only_in_footer(ordered.smallest, usual.smallest)
    and if ordered.every_hour is some(added) {
      usual.every_hour is some(usually_added)
        and added.asked == usually_added.asked
        and differ_only_in_footer(added.smallest, usually_added.smallest)
        and added.first_miss == usually_added.first_miss
    } else {
      usual.every_hour is none
    }
}

spec fn differ_only_in_footer(ordered: Section, usual: Section) -> Bool {
  ordered.heading == usual.heading and ordered.rows == usual.rows and usual.footer == ""
}

spec fn in_channels(count: Int) -> [u8] {
  decimal_with_commas(count) + if count == 1 { " channel" } else { " channels" }
}

spec fn shows_odds(
  rows: [List<Text>],
  types: [CallType],
  shown: Link,
  with_fractions: Bool,
) -> Bool {
  rows.size == types.size + 1
    and (if with_fractions {
      rows[0] == ["type", "refused", "target", "verdict", "refused exactly"]
    } else {
      rows[0] == ["type", "refused", "target", "verdict"]
    })
    and every i in 0..types.size { is_odds_row(rows[i + 1], types[i], shown, with_fractions) }
}

// The verdict comes from the exact odds, and not from the rounded ones beside it.
spec fn is_odds_row(row: [Text], call_type: CallType, shown: Link, with_fractions: Bool) -> Bool {
  width = call_type.stream.width
  refused = weight_short_of(shown.loads, shown.capacity, width)
  total = total_weight(shown.loads, shown.capacity)
  is_met = is_within(shown.loads, shown.capacity, width, call_type.target)
  row.size == (if with_fractions { 5 } else { 4 })
    and row[0] == call_type.name
    and row[1] == as_percent(refused, total)
    and row[2] == call_type.target_as_written
    and row[3] == (if is_met { "met" } else { "missed" })
    and (not with_fractions or spells_fraction(row[4], refused, total))
}
