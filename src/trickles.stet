// A meter that counts whole gallons shows a drip line's steady 0.5 as 0, 1, 0, 1. No one minute
// gives that flow, but the dial's running total keeps to a straight line.
import ./clock { minutes_per_day }
import ./meter { Reading }

// The readings in `from..to` hold this flow, give or take `doubt`.
pub data Trickle { from: Size, to: Size, flow: Int, doubt: Int }

// Above this many ticks a minute, a valve's own wobble is as large as what a tick can hide.
const most_ticks = 4

// It takes this many ticks to show a steady flow, and this many minutes. A flow of a tick a minute
// or more has to last longer than a shower.
const least_ticks = 5
const least_minutes = 8
const least_minutes_if_larger = 20

// The readings in `from..to`, which add up to `water`.
data Piece { from: Size, to: Size, water: Int }

fn Piece.minutes(self) -> Int { @to - @from }

// The trickles, in order of time.
pub fn find(readings: [Reading], tick: Int) -> List<Trickle> {
  pieces = slow_stretches(readings, tick).flat_map(piece => straight_pieces(readings, piece, tick))
  var shown = pieces.map(piece => trickle_in(piece, tick))

  // Other use breaks a trickle into pieces that are too short to show it by themselves.
  forward = List.filled_by(pieces.size, index => index)
  for order in [forward, forward.reversed()] {
    var known: Trickle? = none
    for index in order {
      piece = pieces[index]
      if shown[index] is some(own) {
        known = own
      } else if known is some(trickle) and is_all_read(readings, trickle.from, piece.from) {
        surplus = piece.water - trickle.flow * piece.minutes()
        if surplus.abs() <= leeway(tick) {
          shown[index] = Trickle { ..trickle, from: piece.from, to: piece.to }
        } else if surplus < 0 {
          known = none
        }
      }
    }
  }

  shown.filter_map(trickle => trickle).filter(trickle => trickle.to - trickle.from >= 2)
}

// Whether no minute is missing between these two readings.
fn is_all_read(readings: [Reading], one: Size, other: Size) -> Bool {
  readings[other].minute - readings[one].minute == other - one
}

// The dial is up to a tick behind a steady flow, which may wobble a little too.
fn leeway(tick: Int) -> Int { tick * 5 / 4 }

fn trickle_in(piece: Piece, tick: Int) -> Trickle? {
  flow = piece.water / piece.minutes()
  least = if flow < tick { least_minutes } else { least_minutes_if_larger }
  if piece.water < least_ticks * tick or piece.minutes() < least or flow < tick / 10 { return none }
  Trickle { from: piece.from, to: piece.to, flow, doubt: tick / piece.minutes() }
}

// The stretches with no large flow and no gap. They're cut after a day, to keep the search quick.
fn slow_stretches(readings: [Reading], tick: Int) -> List<Piece> {
  var found = List<Piece>()
  for at, reading in readings {
    if reading.amount > most_ticks * tick { continue }
    if edit found.last() is some(last)
        and last.to == at
        and is_all_read(readings, at - 1, at)
        and last.minutes() < minutes_per_day {
      last.to += 1
      last.water += reading.amount
    } else {
      found.push(Piece { from: at, to: at + 1, water: reading.amount })
    }
  }

  found
}

// Cuts a stretch at its sharpest bends, and joins neighbors again if that cut wasn't needed.
fn straight_pieces(readings: [Reading], whole: Piece, tick: Int) -> List<Piece> {
  var done = List<Piece>(), left: List<Piece> = [whole]
  while left.pop() is some(piece) {
    if up_to_bend(readings, piece, tick) is some(head) {
      left.push(Piece { from: head.to, to: piece.to, water: piece.water - head.water })
      left.push(head)
      continue
    }

    joined =
      done.last().map(last => Piece { ..last, to: piece.to, water: last.water + piece.water })
    if joined is some(both) and up_to_bend(readings, both, tick) is none {
      done[done.size - 1] = both
    } else {
      done.push(piece)
    }
  }

  done
}

// The piece up to where its running total is farthest from a straight line, or none if it's steady.
fn up_to_bend(readings: [Reading], piece: Piece, tick: Int) -> Piece? {
  var head: Piece? = none, water = 0, farthest = leeway(tick)
  for to in piece.from + 1..piece.to {
    water += readings[to - 1].amount
    off_by = (water - piece.water * (to - piece.from) / piece.minutes()).abs()
    if off_by > farthest {
      head = Piece { from: piece.from, to, water }
      farthest = off_by
    }
  }

  head
}
