// Everything that's worked out from the readings and the timetable, ready to be shown.
import ./clock { Minute, Period }
import ./flow { Flow }
import ./leaks { Night }
import ./meter { Meter, Reading, Unit }
import ./overnight
import ./run_ons { RunOn }
import ./runs { Run, Runs }
import ./split { Split }
import ./stack { Source, leak_layer, zone_layer }
import ./stops
import ./ticks
import ./timetable { Timetable, Zone }
import ./trend { Trend }
import ./waterings { Watering }

// stack.stet gives the order of its layers.
pub data SplitMinute { minute: Minute, split: Split }

pub type ZoneReport {
  pub readonly name: Text,
  pub readonly runs: List<Run>,
  pub readonly trend: Trend?,
  pub readonly missed: Size,  // waterings, since its last run
}
  // The trend holds the draw of each run, in order. A zone that was never recognized has none.
  claim match @trend {
    some(held) => @runs.size > 0 and held.draws == @runs.map(run => run.draw)
    none => @runs.size == 0
  }
  claim if @missed > 0 { @runs.size > 0 }

pub type Report {
  pub readonly unit: Unit,
  pub readonly minutes: List<SplitMinute>,
  pub readonly zones: List<ZoneReport>,
  pub readonly runs: List<Run>,
  pub readonly run_ons: List<RunOn>,
  pub readonly waterings: List<Watering>,
  pub readonly timer_lateness: List<Int>,  // in seconds, round by round
  pub readonly nights: List<Night>,
  pub readonly unplaced: Int,
  pub readonly half_read: List<Minute>,
  pub readonly coarse_tick: Size?,  // none unless the meter is too coarse to judge the zones
}
  claim every at in 1..@minutes.size { @minutes[at - 1].minute < @minutes[at].minute }

  // Each zone has all of its own runs, and no other zone's.
  claim every zone, own in @zones { own.runs == @runs.filter(run => run.zone == zone) }
  claim every shown in @minutes {
    is_fair_to_zones(shown, @runs, @zones.size, @unit.per_gallon)
  }

  // The run-ons are in order, and each comes after some water of its own zone.
  claim every later in 0..@run_ons.size {
    every earlier in 0..later { @run_ons[earlier].start < @run_ons[later].start }
  }
  claim every one in @run_ons {
    one.zone < @zones.size and run_ons.follows_own_water(one, @minutes)
  }

// A zone gets no more of a minute than its own runs could have drawn in it, and none of the minute
// is other use until each run has its draw.
spec fn is_fair_to_zones(shown: SplitMinute, all: [Run], zone_count: Int, gallon: Int) -> Bool {
  layers = shown.split.layers
  open = all.filter(run => run.seconds_in(shown.minute) > 0)
  layers.size == zone_count + 2 and every zone in 0..zone_count {
    layers[zone + 1] <= most_drawn(open, zone, shown.minute, gallon)
      and if layers[zone_count + 1] > 0 { layers[zone + 1] >= drawn(open, zone, shown.minute) }
  }
}

spec fn drawn(open: [Run], zone: Int, minute: Int) -> Int {
  open.sum(run => if run.zone == zone { run.draw * run.seconds_in(minute) / 60 } else { 0 })
}

// In a whole minute, a valve may wobble by a gallon or by a nineteenth of its draw.
spec fn most_drawn(open: [Run], zone: Int, minute: Int, gallon: Int) -> Int {
  drawn(open, zone, minute) + open.sum(run => {
    if run.zone == zone and run.seconds_in(minute) == 60 { max(gallon, run.draw / 19) } else { 0 }
  })
}

// The harm that this rules out: sprinklers blamed for water at a time when they weren't running.
pub proof fn no_water_without_a_run(whole: Report, at: Size, zone: Zone) {
  require at < whole.minutes.size, zone < whole.zones.size
  claim if whole.minutes[at].split.layers[zone + 1] > 0 {
    any run in whole.zones[zone].runs { run.seconds_in(whole.minutes[at].minute) > 0 }
  }
}

pub fn Report.new(meter: Meter, timetable: Timetable) -> Report {
  // Every reading is in the report, with layers that add up to it and aren't negative.
  claim result.minutes.size == meter.readings.size
  claim every at in 0..meter.readings.size {
    accounts_for(result.minutes[at], meter.readings[at], timetable.zones.size + 2)
  }

  // The zones are the timetable's. A change of 15% and a gallon a minute is always unusual.
  claim result.zones.size == timetable.zones.size
  claim every zone, own in result.zones {
    own.name == timetable.zones[zone] and is_sensitive(own, meter.unit.per_gallon)
  }

  // Each has missed just the waterings that the rule says, and it takes two to have stopped.
  claim every zone, own in result.zones {
    count = result.waterings.count(one => stops.is_missed(one, zone, result.runs, meter.readings))
    own.missed == count and own.has_stopped() == (count > 1)
  }

  // The nights follow the overnight rule, and the sprinklers that it allows for are these runs.
  claim overnight.follows_rule(
    result.nights,
    meter.readings,
    meter.readings.map(reading => is_watered(result.runs, reading.minute)),
  )

  // The leak's layer goes by those nights, so it's empty unless some night's flow never stopped.
  claim overnight.is_fair_to_nights(leak_amounts(result.minutes), meter.readings, result.nights)
  claim every shown in result.minutes {
    if shown.split.layers[leak_layer] > 0 { result.has_leak() }
  }

  // The run-ons are just those that the finished layers have, unless the meter is too coarse.
  claim if result.coarse_tick is none {
    run_ons.are_run_ons_of(
      result.run_ons,
      result.minutes,
      result.zones.map(own => own.trend?.normal),
      meter.unit,
    )
  } else {
    result.run_ons.is_empty()
  }

  claim result.half_read == meter.half_read

  // The meter is called too coarse just when it is.
  claim (result.coarse_tick is not none) == ticks.is_too_coarse(meter)

  evened = ticks.evened(meter)
  flow = Flow.of(evened)
  runs.Found { runs: found, waterings: placed, timer_lateness } = runs.find(flow, timetable)
  nights = leaks.nights(meter.readings, watered(meter.readings, found))
  minutes = split_minutes(flow, meter.readings, nights, found, timetable.zones.size)
  zones = List.filled_by(timetable.zones.size, zone => {
    missed = stops.missed(zone, placed, found, meter.readings)
    zone_report(flow, timetable.zones[zone], found.filter(run => run.zone == zone), missed)
  })

  coarse_tick = ticks.coarse_tick(meter)
  normals = zones.map(own => own.trend?.normal)
  Report {
    run_ons: if coarse_tick is none { run_ons.find(minutes, normals, meter.unit) } else { [] },
    unit: meter.unit,
    minutes,
    zones,
    runs: found,
    waterings: placed,
    timer_lateness,
    nights,
    unplaced: meter.unplaced,
    half_read: meter.half_read,
    coarse_tick,
  }
}

spec fn accounts_for(shown: SplitMinute, reading: Reading, layer_count: Int) -> Bool {
  shown.minute == reading.minute
    and shown.split.layers.size == layer_count
    and shown.split.layers.sum() == reading.amount
    and every layer in shown.split.layers { layer >= 0 }
}

spec fn is_sensitive(zone: ZoneReport, wobble: Int) -> Bool {
  if zone.trend is some(held) { held.margin <= max((held.normal * 15).ceil_div(100), wobble) }
}

spec fn leak_amounts(minutes: [SplitMinute]) -> [Int] {
  minutes.map(shown => shown.split.layers.get(leak_layer) else 0)
}

spec fn is_watered(all: [Run], minute: Int) -> Bool {
  any run in all { run.seconds_in(minute) > 0 }
}

// Whether a zone ran in each reading's minute.
fn watered(readings: [Reading], all: Runs) -> List<Bool> {
  claim result == readings.map(reading => is_watered(all, reading.minute))

  var marks = List<Bool>()
  for reading in readings { marks.push(not runs.during(all, reading.minute).is_empty()) }
  marks
}

fn split_minutes(
  flow: Flow,
  readings: [Reading],
  nights: [Night],
  all: Runs,
  zone_count: Size,
) -> List<SplitMinute> {
  proved require flow.tolerance.least <= flow.unit.per_gallon
  proved require overnight.are_in_order(nights, readings.size)
  claim result.size == readings.size
  claim every at, shown in result { accounts_for(shown, readings[at], zone_count + 2) }
  claim every shown in result {
    is_fair_to_zones(shown, all, zone_count, flow.unit.per_gallon)
  }

  claim overnight.is_fair_to_nights(leak_amounts(result), readings, nights)
  claim every shown in result {
    if shown.split.layers[leak_layer] > 0 {
      any night in nights { night.leak > 0 }
    }
  }

  leaked = leaks.amounts(readings, nights)
  var minutes = List<SplitMinute>()
  for at, reading in readings {
    minutes.push(split_minute(flow, reading, leaked[at], all, zone_count))
  }

  prove identical(leak_amounts(minutes), leaked)
  minutes
}

fn split_minute(
  flow: Flow,
  reading: Reading,
  leak: Size,
  all: Runs,
  zone_count: Size,
) -> SplitMinute {
  proved require flow.tolerance.least <= flow.unit.per_gallon
  claim accounts_for(result, reading, zone_count + 2)
  claim result.split.layers[leak_layer] == min(leak, reading.amount)
  claim is_fair_to_zones(result, all, zone_count, flow.unit.per_gallon)

  wanted = estimates(flow, reading, leak, runs.during(all, reading.minute), zone_count)
  SplitMinute { minute: reading.minute, split: Split(reading.amount, wanted) }
}

// What the leak and each zone seem to have drawn in one minute.
fn estimates(
  flow: Flow,
  reading: Reading,
  leak: Size,
  running: [Run],
  zone_count: Size,
) -> List<Size> {
  proved require flow.tolerance.least <= flow.unit.per_gallon
  claim result.size == zone_count + 1 and result[leak_layer] == leak
  claim every zone in 0..zone_count {
    drawn(running, zone, reading.minute)
      <= result[zone + 1]
      <= most_drawn(running, zone, reading.minute, flow.unit.per_gallon)
  }

  var wanted: List<Size> = List.filled(stack.other_layer(zone_count), 0)
  wanted[leak_layer] = leak
  for done, run in running {
    invariant every zone in 0..zone_count {
      drawn(running[..done], zone, reading.minute)
        <= wanted[zone + 1]
        <= most_drawn(running[..done], zone, reading.minute, flow.unit.per_gallon)
    }

    share = run.pulse().amount_in(reading.minute)
    rest = reading.amount - leak

    // A valve's wobble is its own, or it would leave a fringe of other use on every run.
    is_wobble = 0 < share == run.draw and rest > share and flow.tolerance.agree(rest, share)
    wanted[zone_layer(run.zone)] += if is_wobble { rest } else { share }
  }

  wanted
}

fn zone_report(flow: Flow, name: Str, take own: List<Run>, missed: Size) -> ZoneReport {
  proved require if missed > 0 { own.size > 0 }
  claim result.name == name and result.runs == old own and result.missed == missed
  claim is_sensitive(result, max(flow.tolerance.least, 1))

  if own.is_empty() { return ZoneReport { name, runs: own, trend: none, missed } }
  ZoneReport {
    name,
    trend: Trend(own.map(run => run.draw), flow.tolerance.least),
    runs: own,
    missed,
  }
}

pub spec fn ZoneReport.is_flagged(self) -> Bool { @trend?.flag is not none }

pub fn ZoneReport.has_stopped(self) -> Bool { @missed >= 2 }

pub fn Report.run_ons_of(self, zone: Zone) -> List<RunOn> {
  @run_ons.filter(one => one.zone == zone)
}

// One odd run never flags a zone, even if another zone's water cuts what follows it into two
// run-ons. So it has to have run again between its first run-on and its last.
pub fn Report.is_sticking(self, zone: Zone) -> Bool {
  claim result == @ran_on_again(zone)

  // The harm that this rules out: a zone is flagged for one run-on, or with only one run.
  claim if result {
    @run_ons.count(one => one.zone == zone) >= 2 and @zones[zone].runs.size >= 2
  }

  own = @run_ons_of(zone)
  first = own.first() else return false
  last = own[own.size - 1]
  proof follows_own_run(self, first)
  @zones[zone].runs.any(run => first.start <= run.start.floor_div(60) < last.start)
}

proof fn follows_own_run(whole: Report, one: RunOn) {
  require whole.run_ons.has(one)
  claim any run in whole.zones[one.zone].runs { run.start < one.start * 60 }

  if whole.minutes.find_where(own => own.minute < one.start and own.split.layers[one.zone + 1] > 0)
      is some(at) {
    no_water_without_a_run(whole, at, one.zone)
  }
}

// One of the zone's runs starts between two of its run-ons.
pub spec fn Report.ran_on_again(self, zone: Int) -> Bool {
  0 <= zone < @zones.size and any run in @zones[zone].runs {
    (any one in @run_ons { one.zone == zone and one.start * 60 <= run.start })
      and any one in @run_ons { one.zone == zone and run.start < one.start * 60 }
  }
}

pub spec fn Report.has_leak(self) -> Bool {
  any night in @nights { night.leak > 0 }
}

pub fn Report.first_minute(self) -> Minute { @minutes[0].minute }

pub fn Report.last_minute(self) -> Minute { @minutes[@minutes.size - 1].minute }

// The minutes in `from..to` that have readings.
pub fn Report.between(self, from: Minute, to: Minute) -> [SplitMinute] {
  claim result == @minutes.filter(shown => from <= shown.minute < to)

  proof in_order(self)
  first = @minutes.partition_point(shown => shown.minute < from)
  later = @minutes[first..]
  count = later.partition_point(shown => shown.minute < to)
  proof only_these(@minutes, first, first + count, from, to)
  later[..count]
}

proof fn only_these(all: [SplitMinute], first: Int, end: Int, from: Int, to: Int) {
  require 0 <= first <= end <= all.size
  require every at, shown in all { (from <= shown.minute < to) == (first <= at < end) }
  claim all.filter(shown => from <= shown.minute < to) == all[first..end]

  prove all == all[..first] + all[first..end] + all[end..]
  prove all[first..end].filter(shown => from <= shown.minute < to) == all[first..end]
}

pub proof fn in_order(whole: Report) {
  claim every later in 0..whole.minutes.size {
    every earlier in 0..later { whole.minutes[earlier].minute < whole.minutes[later].minute }
  }
}

// The start of each day or week that has readings.
pub fn Report.starts(self, period: Period) -> List<Minute> {
  claim every shown in @minutes { result.has(period.start(shown.minute)) }
  claim every start in result {
    any shown in @minutes { period.start(shown.minute) == start }
  }

  claim every at in 1..result.size { result[at - 1] < result[at] }

  var starts = List<Minute>()
  for at, shown in @minutes {
    invariant starts.last() == @minutes[..at].last().map(before => period.start(before.minute))

    start = period.start(shown.minute)
    if starts.last() != start { starts.push(start) }
  }

  starts
}

pub fn Report.layer_count(self) -> Size { stack.layer_count(@zones.size) }

pub fn Report.source_of(self, layer: Size) -> Source { stack.source_of(layer, @zones.size) }

pub fn Report.layer_name(self, layer: Size) -> Str {
  match @source_of(layer) {
    :leak => "Leak"
    :zone(zone) => @zones[zone].name
    :other_use => "Household and other use"
  }
}

// Each layer's water in these minutes.
pub fn Report.layer_totals(self, minutes: [SplitMinute]) -> List<Int> {
  List.filled_by(@layer_count(), layer => layer_total(minutes, layer))
}

pub fn total(minutes: [SplitMinute]) -> Int {
  minutes.sum(each_minute => each_minute.split.metered)
}

pub fn layer_total(minutes: [SplitMinute], layer: Size) -> Int {
  minutes.sum(each_minute => each_minute.split.layers[layer])
}

pub fn peak(minutes: [SplitMinute]) -> Int {
  minutes.map(each_minute => Int(each_minute.split.metered)).max() else 0
}
