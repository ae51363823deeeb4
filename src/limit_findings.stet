// What the homeowner should know of the drought limits, in words.
import ./audit { Audit }
import ./clock
import ./findings { Finding }
import ./report { Report }

pub fn forbidden_watering(shown: Report, checked: Audit) -> Finding? {
  last = try checked.breaches.last()
  days = checked.breaches.chunks_by(breach => breach.midnight).size
  zones = Set.of(checked.breaches.map(breach => breach.zone)).keys().sorted()
  names = zones.map(zone => shown.zones[zone].name).join(", ")
  used = shown.unit.volume(checked.breaches.sum(breach => breach.amount))
  Finding {
    is_warning: true,
    title: "Sprinklers ran outside the allowed times on {days.with_noun("day", "days")}",
    detail: "{names} used {used} then, last on {clock.short_date(last.midnight)}.",
  }
}
