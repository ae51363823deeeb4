import ./split { Split }

// So many minutes that are alike. Amounts are in thousandths.
type Stretch = watered(Int, Zone) | other(Int, Size) | leaking(Int, Size) | unread(Int)

fn split_of(stretch: Stretch) -> Split? {
  match stretch {
    :watered(_, zone) => Split(5000, List.filled_by(4, at => if at == zone + 1 { 5000 } else { 0 }))
    :other(_, amount) => Split(amount, [0, 0, 0, 0])
    :leaking(_, amount) => Split(amount, [amount, 0, 0, 0])
    :unread(_) => none
  }
}

// The layers of three zones, from minute 0.
fn layered(stretches: [Stretch]) -> List<SplitMinute> {
  var all = List<SplitMinute>(), start = 0
  for stretch in stretches {
    minutes = match stretch {
      :watered(count, _) | :other(count, _) | :leaking(count, _) | :unread(count) => count
    }

    if split_of(stretch) is some(split) {
      for minute in start..start + minutes { all.push(SplitMinute { minute, split }) }
    }

    start += minutes
  }

  all
}

fn found_in(stretches: [Stretch], first_normal: Size = 5000, unit: Unit = :gallons) -> List<RunOn> {
  find(layered(stretches), [first_normal, 8000, 10_000], unit)
}

test "a run-on takes 30 minutes, and may last until the readings end" {
  expect found_in([:watered(10, 0), :other(29, 5000)]).is_empty()
  expect found_in([:watered(10, 0), :other(30, 5000)])
    == [RunOn { zone: 0, start: 10, minutes: 30, flow: 5000, amount: 150_000 }]
}

test "a run-on starts straight after a zone's water" {
  between = each(Stretch.other(1, 0), Stretch.unread(1), Stretch.leaking(1, 5000))
  expect found_in([:watered(10, 0), between, :other(60, 5000)]).is_empty()
  expect found_in([:other(60, 5000), :watered(10, 0)]).is_empty()
}

test "a run-on ends at a minute with no reading, a leak or too little flow" {
  end = each(Stretch.unread(1), Stretch.leaking(1, 5000), Stretch.other(1, 999))
  found = found_in([:watered(10, 0), :other(40, 5000), end, :other(40, 5000)])
  expect found.map(one => one.minutes) == [40]
}

test "a zone's water ends a run-on, and can start another" {
  found = found_in([:watered(10, 0), :other(40, 5000), :watered(1, 1), :other(35, 5000)])
  expect found.map(one => (one.zone, one.start, one.minutes)) == [(0, 10, 40), (0, 51, 35)]
}

test "each minute of a run-on needs a gallon, or four liters" {
  (unit, least) = each((Unit.gallons, 1000), (Unit.liters, 4000))
  expect found_in([:watered(10, 0), :other(30, least)], least, unit).size == 1
  expect found_in([:watered(10, 0), :other(30, least - 1)], least, unit).is_empty()
}

test "a run-on's flow is the lower median, and no minute counts for more" {
  expect found_in([:watered(10, 0), :other(15, 8000), :other(14, 5000), :other(1, 2000)])
    == [RunOn { zone: 0, start: 10, minutes: 30, flow: 5000, amount: 147_000 }]
}

// The zones of the run-ons, if this flow follows a run of each zone.
fn owners(flow: Size, normals: [Size?]) -> List<Zone> {
  all = layered([:watered(10, 0), :watered(10, 1), :watered(10, 2), :other(30, flow)])
  find(all, normals, :gallons).map(one => one.zone)
}

test "a run-on belongs to the nearest normal draw, and on a tie to the timetable's first" {
  expect owners(5300, [5000, 5400, 5600]) == [1]
  expect owners(5500, [5000, 5400, 5600]) == [1]
  expect owners(5500, [5600, 5400, 5600]) == [0]
}

test "a run-on's flow has to be within 15% of its zone's normal draw" {
  expect owners(each(4250, 5750), [5000, none, none]) == [0]
  expect owners(each(4249, 5751), [5000, none, none]).is_empty()

  // The first zone is nearer, but only the second is within its own 15%.
  expect owners(5800, [5000, 6700, none]) == [1]
}

test "a run-on's zone has had water in the six hours before, with or without readings since" {
  for (wait, count) in [(358, 1), (359, 0)] {
    between = each(Stretch.other(wait, 0), Stretch.unread(wait))
    expect found_in([:watered(10, 0), between, :watered(1, 2), :other(30, 5000)]).size == count
  }

  expect found_in([:watered(10, 2), :other(30, 5000), :watered(10, 0)]).is_empty()
}
