// What the lines that --trunk adds have to say, and that it adds nothing else.
part of report

// Whoever would miss a target by just rounding a smallest link up to whole trunks is warned under
// that link's order, and nobody else is.
pub proof fn warns_when_rounding_up_misses(
  report: Report,
  types: [CallType],
  plan: Plan,
  capacity: Size?,
  trunk_size: TrunkSize,
  with_fractions: Bool,
) {
  require is_plan_for(plan, types, capacity, trunk_size)
  require is_report_of(report, types, plan, with_fractions)
  claim has_fair_warning(
    report.smallest,
    plan.order,
    plan.smallest.capacity,
    [plan.busiest_hour],
    targets_of(types),
  )

  claim if plan.period is some(period) {
    report.every_hour is some(added)
      and has_fair_warning(
        added.smallest,
        period.order,
        period.smallest.capacity,
        period.hours,
        targets_of(types),
      )
  }

  targets = targets_of(types)
  if plan.order is some(ordered) {
    only_a_miss_adds_trunks(ordered, plan.smallest.capacity, [plan.busiest_hour], targets)
  }

  // The same reason covers the period's order.
  if plan.period is some(period) and period.order is some(ordered) {
    only_a_miss_adds_trunks(ordered, period.smallest.capacity, period.hours, targets)
  }
}

// Orders change nothing in a report but the lines under the smallest links' tables.
pub proof fn orders_only_add_lines(types: [CallType], plan: Plan, with_fractions: Bool) {
  claim if make(types, plan, with_fractions) returns ordered
      and make(types, without_orders(plan), with_fractions) returns usual {
    differ_only_in_orders(ordered, usual)
  }
}

spec fn shows_order(footer: [u8], ordered: Order?, smallest: Int) -> Bool {
  shown = ordered else return footer == ""
  footer == order_text(shown, shown.trunks > smallest.ceil_div(shown.trunk_size))
}

// The channels of an order are exactly its trunks times the trunk's size.
spec fn order_text(shown: Order, with_warning: Bool) -> [u8] {
  trunks = decimal_with_commas(shown.trunks) + if shown.trunks == 1 { " trunk" } else { " trunks" }
  (size, total) = (in_channels(shown.trunk_size), in_channels(shown.trunks * shown.trunk_size))
  line = "Order " + trunks + " of " + size + ", for a link of " + total + ".\n"
  if not with_warning { return line }
  line + "Fewer trunks would miss a target, even with more channels than the smallest link.\n"
}

// The capacity, rounded up to whole trunks of the order's size.
spec fn rounded_up(capacity: Int, ordered: Order) -> Int {
  capacity.ceil_div(ordered.trunk_size) * ordered.trunk_size
}

// The section ends with its order, which has the warning exactly when rounding up would miss.
spec fn has_fair_warning(
  section: Section,
  ordered: Order?,
  smallest: Int,
  hours: [Hour],
  targets: [Target],
) -> Bool {
  shown = ordered else return false
  would_miss = not serves_every_hour(hours, targets, rounded_up(smallest, shown))
  section.footer == order_text(shown, would_miss)
}

proof fn only_a_miss_adds_trunks(ordered: Order, smallest: Size, hours: [Hour], targets: [Target]) {
  require is_order_for(ordered, hours, targets, ordered.trunk_size)
  require no_smaller_link_serves(hours, targets, smallest)
  claim (ordered.trunks > smallest.ceil_div(ordered.trunk_size))
    == not serves_every_hour(hours, targets, rounded_up(smallest, ordered))

  least = smallest.ceil_div(ordered.trunk_size)
  prove serves_every_hour(hours, targets, least * ordered.trunk_size) == (ordered.trunks == least)
}

spec fn differ_only_in_orders(ordered: Report, usual: Report) -> Bool {
  ordered.busiest_hour == usual.busiest_hour
    and ordered.asked == usual.asked
    and differ_only_in_footer(ordered.smallest, usual.smallest)
    and if ordered.every_hour is some(added) {
      usual.every_hour is some(usually_added)
        and added.asked == usually_added.asked
        and differ_only_in_footer(added.smallest, usually_added.smallest)
        and added.first_miss == usually_added.first_miss
    } else {
      usual.every_hour is none
    }
}

spec fn differ_only_in_footer(ordered: Section, usual: Section) -> Bool {
  ordered.heading == usual.heading and ordered.rows == usual.rows and usual.footer == ""
}
