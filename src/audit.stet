// How the readings compare with the drought limits. It only reads the report, so no layer changes.
import ./breaches { Breach }
import ./limits { Limits }
import ./report { Report }
import ./weeks { Week }

pub type Audit {
  pub readonly limits: Limits,
  pub readonly breaches: List<Breach>,
  pub readonly weeks: List<Week>,
}

pub fn Audit.new(shown: Report, take allowed: Limits) -> Audit {
  claim result.limits == old allowed
  claim weeks.are_weeks_of(result.weeks, shown, result.limits)
  claim if shown.coarse_tick is none {
    breaches.are_breaches_of(result.breaches, shown, result.limits)
  } else {
    result.breaches.is_empty()
  }

  // The harm that this rules out: a week passes when water that nobody read may have put it over.
  claim every week in result.weeks {
    if week.verdict() == :within { weeks.was_all_read(week.monday, shown) }
  }

  // A meter that's too coarse can't show when a zone ran.
  found: List<Breach> = if shown.coarse_tick is none { breaches.find(shown, allowed) } else { [] }
  Audit { breaches: found, weeks: weeks.find(shown, allowed), limits: allowed }
}

pub fn Audit.has_broken_limit(self) -> Bool {
  @breaches.size > 0 or @weeks.any(week => week.verdict() == :over)
}
