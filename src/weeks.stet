// Each week's water, against its budget.
import ./clock { Minute, minutes_per_week }
import ./limits { Limits }
import ./meter { Volume }
import ./report { Report }

pub table Verdict | words: Str {
  over            | "Over"
  within          | "Within"
  partly_read     | "Partly read"
}

// From Monday to Sunday. `layers` has the total of each of the report's layers.
pub data Week { monday: Minute, used: Int, layers: List<Int>, is_all_read: Bool, budget: Volume? }

// The weeks that have readings, in order.
pub fn find(shown: Report, allowed: Limits) -> List<Week> {
  shown.periods(clock.monday).map(monday => week_of(shown, allowed, monday))
}

fn week_of(shown: Report, allowed: Limits, monday: Minute) -> Week {
  minutes = shown.between(monday, monday + minutes_per_week)
  Week {
    monday,
    used: report.total(minutes),
    layers: List.filled_by(shown.layer_count(), layer => report.layer_total(minutes, layer)),
    is_all_read: minutes.size == minutes_per_week
      and not shown.half_read.any(start => clock.monday(start) == monday),
    budget: allowed.on(monday)?.budget,
  }
}

// None if the week has no budget.
pub fn Week.verdict(self) -> Verdict? {
  budget = try @budget
  if @used > budget { :over } else if @is_all_read { :within } else { :partly_read }
}

// How far the week went over its budget. None unless it did.
pub fn Week.excess(self) -> Int? {
  budget = try @budget
  if @used > budget { @used - budget } else { none }
}
