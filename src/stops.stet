// The waterings that a zone has missed since it last ran.
import ./clock { Minute }
import ./meter { Reading }
import ./runs { Run, Runs }
import ./timetable { Zone }
import ./waterings { Watering }

// It lists the zone, which has run before it but not in it or since. Another of its zones ran in
// it, and each of its minutes has a reading.
pub spec fn is_missed(watering: Watering, zone: Zone, all: [Run], readings: [Reading]) -> Bool {
  watering.zones.has(zone)
    and is_over_by(watering.from * 60, zone, all)
    and took_place(watering, all)
    and is_all_read(watering, readings)
}

spec fn is_over_by(second: Int, zone: Zone, all: [Run]) -> Bool {
  (any run in all { run.zone == zone }) and every run in all {
    if run.zone == zone { run.stop <= second }
  }
}

spec fn took_place(watering: Watering, all: [Run]) -> Bool {
  any minute in watering.from..watering.to {
    any run in all { watering.zones.has(run.zone) and run.seconds_in(minute) > 0 }
  }
}

spec fn is_all_read(watering: Watering, readings: [Reading]) -> Bool {
  every minute in watering.from..watering.to {
    any reading in readings { reading.minute == minute }
  }
}

// The harm that this rules out: a zone is blamed for days when nothing was watered. Some other zone
// has run since any run of its own.
pub proof fn rain_is_no_miss(watering: Watering, own: Run, all: [Run], readings: [Reading]) {
  require all.has(own), is_missed(watering, own.zone, all, readings)
  claim any other in all { other.zone != own.zone and other.stop > own.stop }
}

pub fn missed(zone: Zone, placed: [Watering], all: Runs, readings: [Reading]) -> Size {
  proved require meter.is_in_order(readings)
  claim result == placed.count(watering => is_missed(watering, zone, all, readings))
  claim if result > 0 {
    any run in all { run.zone == zone }
  }

  last = all.filter(run => run.zone == zone).max_by(run => run.stop) else return 0

  placed.count(watering => {
    watering.zones.has(zone)
      and last.stop <= watering.from * 60
      and has_run(watering, all)
      and is_read(watering, readings)
  })
}

fn has_run(watering: Watering, all: Runs) -> Bool {
  claim result == took_place(watering, all)

  for minute in watering.from..watering.to {
    if runs.during(all, minute).any(run => watering.zones.has(run.zone)) { return true }
  }

  false
}

fn is_read(watering: Watering, readings: [Reading]) -> Bool {
  proved require meter.is_in_order(readings)
  claim result == is_all_read(watering, readings)

  for minute in watering.from..watering.to {
    if not has_reading(minute, readings) { return false }
  }

  true
}

fn has_reading(minute: Minute, readings: [Reading]) -> Bool {
  proved require meter.is_in_order(readings)
  claim result == any reading in readings { reading.minute == minute }

  readings.get(readings.partition_point(reading => reading.minute < minute))?.minute == minute
}
