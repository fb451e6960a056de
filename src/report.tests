import ./model
import ./traffic { Call, Stream }

fn is_better_off(loads: [Load], width: Int, capacity: Int, other_capacity: Int) -> Bool {
  before = model.blocking(loads, other_capacity, width)
  not before.is_at_most(model.blocking(loads, capacity, width))
}

// Whether the words allow that calls `gainer` channels wide crowd out those `loser` channels wide.
fn can_mean(words: Str, gainer: Int, loser: Int) -> Bool {
  if words.contains("more wide") { return gainer > loser }
  if words.contains("more narrow") { return gainer < loser }
  gainer != loser
}

// Each target is the type's odds on one link, so a larger link misses it if they get any worse.
// That's rare for the widest type, and random draws miss it, so this tries every small mix.
test "the reason that's given for a larger link's miss is true, by the model's odds" {
  narrow = each(2..=6)
  widths: List<Int> = [1, narrow, each(narrow..=7)]
  loads = widths.map(width => Load { width, seconds: each(36, 3600) })
  enough = each(0..12)
  types = loads.map(load => CallType {
    name: "",
    target: model.blocking(loads, enough, load.width),
    target_as_written: "",
    stream: Stream { width: load.width, calls: [Call { start: 0, duration: load.seconds }] },
  })

  for capacity in enough + 1..=enough + 4 {
    plan = plan.make(types, capacity) else panic("every call lasts a second")
    section = make(types, plan, false).asked else panic("a capacity was given")
    losers = loads.filter(load => is_better_off(loads, load.width, enough, capacity))
    gainers =
      loads.filter(load => is_better_off(loads, load.width, capacity, plan.smallest.capacity))
    expect section.footer.is_empty() == losers.is_empty()
    for loser in losers {
      expect gainers.any(gainer => can_mean(section.footer, gainer.width, loser.width))
    }
  }
}
