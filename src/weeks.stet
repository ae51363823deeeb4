// Each week's water, against its budget.
import ./clock { Minute, minutes_per_week }
import ./limits { Limits }
import ./meter { Volume }
import ./report { Report, SplitMinute }

pub table Verdict | words: Str {
  over            | "Over"
  within          | "Within"
  partly_read     | "Partly read"
}

// From Monday to Sunday. `layers` has the total of each of the report's layers.
pub data Week { monday: Minute, used: Int, layers: List<Int>, is_all_read: Bool, budget: Volume? }

// The weeks that have readings, in order.
pub fn find(shown: Report, allowed: Limits) -> List<Week> {
  claim are_weeks_of(result, shown, allowed)

  shown.starts(:week).map(monday => week_of(shown, allowed, monday))
}

// Every reading is in one of the weeks, and each of those has a reading and is true to them.
pub spec fn are_weeks_of(all: [Week], shown: Report, allowed: Limits) -> Bool {
  (every one in shown.minutes {
    any week in all { is_in(one.minute, week.monday) }
  })
    and (every at in 1..all.size { all[at - 1].monday < all[at].monday })
    and every week in all {
      week.monday.floor_mod(10_080) == 4 * 1440
        and (any one in shown.minutes { is_in(one.minute, week.monday) })
        and is_true_to(week, shown)
        and week.budget == allowed.on(week.monday)?.budget
    }
}

spec fn is_in(minute: Int, monday: Int) -> Bool { monday <= minute < monday + 10_080 }

spec fn is_true_to(week: Week, shown: Report) -> Bool {
  own = shown.minutes.filter(one => is_in(one.minute, week.monday))
  week.used == own.sum(one => one.split.metered)
    and week.layers.sum() == week.used
    and week.layers.size == shown.zones.size + 2
    and (every layer, amount in week.layers { amount == layer_sum(own, layer) })
    and week.is_all_read == was_all_read(week.monday, shown)
}

spec fn layer_sum(minutes: [SplitMinute], layer: Int) -> Int {
  minutes.sum(one => one.split.layers.get(layer) else 0)
}

pub spec fn was_all_read(monday: Int, shown: Report) -> Bool {
  every minute in monday..monday + 10_080 {
    (any one in shown.minutes { one.minute == minute }) and not shown.half_read.has(minute)
  }
}

fn week_of(shown: Report, allowed: Limits, monday: Minute) -> Week {
  claim result.monday == monday and is_true_to(result, shown)
  claim result.budget == allowed.on(monday)?.budget

  minutes = shown.between(monday, monday + minutes_per_week)
  layers = shown.layer_totals(minutes)
  proof layers_add_up(minutes, layers)
  proof report.in_order(shown)
  proof full_by_count(minutes, monday)
  Week {
    monday,
    used: report.total(minutes),
    layers,
    is_all_read: minutes.size == minutes_per_week
      and not shown.half_read.any(start => monday <= start < monday + minutes_per_week),
    budget: allowed.on(monday)?.budget,
  }
}

proof fn layers_add_up(minutes: [SplitMinute], totals: [Int]) {
  require every one in minutes { one.split.layers.size == totals.size }
  require every layer, amount in totals { amount == layer_sum(minutes, layer) }
  claim totals.sum() == minutes.sum(one => one.split.metered)

  layers = range_list(0, totals.size)

  sum_by_rows_or_columns(
    minutes,
    layers,
    (one, layer) => one.split.layers.get(layer) else 0,
    one => one.split.metered,
    layer => layer_sum(minutes, layer),
  )
}

// No minute comes twice, so a week has all its minutes just if it has enough of them.
proof fn full_by_count(own: [SplitMinute], monday: Int) {
  require Int.min_value() <= monday <= Int.max_value() - 10_080
  require own.all_distinct(one => one.minute), every one in own { is_in(one.minute, monday) }
  claim (own.size == 10_080) == every minute in monday..monday + 10_080 {
    any one in own { one.minute == minute }
  }

  pigeonhole_in_range(own, one => one.minute, monday, monday + 10_080)
  week = range_list(monday, monday + 10_080)
  read = own.map(one => one.minute)
  if every minute in monday..monday + 10_080 {
    any one in own { one.minute == minute }
  } {
    prove every minute in week {
      any one in own { one.minute == minute }
    }

    pigeonhole(week, minute => minute, read)
  }
}

// None if the week has no budget.
pub fn Week.verdict(self) -> Verdict? {
  claim (result is none) == (@budget is none)
  claim (result == :over) == (@budget is some(most) and @used > most)
  claim (result == :within) == (@budget is some(most) and @used <= most and @is_all_read)

  budget = try @budget
  if @used > budget { :over } else if @is_all_read { :within } else { :partly_read }
}

// How far the week went over its budget. None unless it did.
pub fn Week.excess(self) -> Int? {
  budget = try @budget
  if @used > budget { @used - budget } else { none }
}
