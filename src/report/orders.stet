// The lines that --trunk adds under a smallest link's table.
part of report

fn order_lines(ordered: Order?, smallest: Size) -> Text {
  claim shows_order(result, ordered, smallest)

  shown = ordered else return ""
  trunks = shown.trunks.with_noun("trunk", "trunks")
  (size, total) = (channels(shown.trunk_size), channels(shown.channels()))
  line = "Order {trunks} of {size}, for a link of {total}.\n"
  if shown.trunks > smallest.ceil_div(shown.trunk_size) { line + fewer_would_miss } else { line }
}

const fewer_would_miss =
  "Fewer trunks would miss a target, even with more channels than the smallest link.\n"
