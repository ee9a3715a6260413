// Who sits where in the chamber, from left to right.
import math { pi }
import ./count { Count, Position, Round }
import ./split { Split }

// A seat is a list's, or else awaits the tie-break of some round.
pub type Seat = held(Position) | open(Round)

pub fn Seat.bloc(self) -> Size? {
  match self {
    :held(at) => at.bloc
    :open(:within(bloc)) => bloc
    :open(:among) => none
  }
}

// The seats that one of a round's contenders has been awarded.
pub fn seats_won(count: Count, round: Round, contender: Size) -> List<Seat> {
  seats(count).filter(seat => match round {
    :among => seat.bloc() == contender
    :within(bloc) => seat == :held(Position { bloc, member: contender })
  })
}

pub fn seats(count: Count) -> List<Seat> {
  claim result.size == count.election.seats

  // Each list is drawn with just the seats that it's sure of.
  claim every at: Position {
    result.count_of(:held(at)) == if count.election.has(at) { count.seats(at) } else { 0 }
  }

  claim never panics
  claim terminates

  var all = List<Seat>()
  for bloc, inner in count.within {
    invariant all.size == count.among.shares[..bloc].sum(share => share.seats)
    invariant every at: Position {
      all.count_of(:held(at))
        == if count.election.has(at) and at.bloc < bloc { count.seats(at) } else { 0 }
    }

    all.append(seats_of_bloc(bloc, inner))
  }

  all.grow_by(count.among.open, :open(:among))
  all
}

fn seats_of_bloc(bloc: Size, inner: Split) -> List<Seat> {
  claim result.size == inner.seats
  claim every at: Position {
    result.count_of(:held(at))
      == if at.bloc == bloc and at.member < inner.shares.size {
        inner.shares[at.member].seats
      } else {
        0
      }
  }

  var all = List<Seat>()
  for member, share in inner.shares {
    invariant all.size == inner.shares[..member].sum(it => it.seats)
    invariant every at: Position {
      all.count_of(:held(at))
        == if at.bloc == bloc and at.member < member { inner.shares[at.member].seats } else { 0 }
    }

    all.grow_by(share.seats, :held(Position { bloc, member }))
  }

  all.grow_by(inner.open, :open(:within(bloc)))
  all
}

// A point in a half circle of radius 1. `turn` goes from 0 on the left to 1 on the right.
pub data Point { turn: F64, radius: F64 }

pub fn Point.x(self) -> F64 { -@radius * (@turn * pi).cos() }
pub fn Point.y(self) -> F64 { -@radius * (@turn * pi).sin() }

pub data Plan { points: List<Point>, seat_radius: F64 }

// The middle of the chamber is kept clear.
const floor_radius = 0.4

// Lays out the fewest rows that have room, and gives each row seats in proportion to its length.
pub fn plan(size: Size) -> Plan {
  rows = (F64(size) / 3.6).sqrt().round().to_int_clamped(1, 20)

  // A single row keeps to the outside, and doesn't fill the whole depth.
  depth = (1.0 - floor_radius) / max(F64(rows), 1.6)
  radii = List.filled_by(rows, row => 1.0 - depth * (F64(rows - row) - 0.5))

  var points = List<Point>(), spacing = depth
  for row, radius in radii {
    share = F64(size - points.size) * radius / radii[row..].sum()
    in_row = share.round().to_int_clamped(1, size)
    for i in 0..in_row {
      points.push(Point { turn: (F64(i) + 0.5) / F64(in_row), radius })
    }

    spacing = min(spacing, 2.0 * radius * (pi / 2.0 / F64(in_row)).sin())
  }

  points.sort_with((a, b) => a.turn < b.turn)
  Plan { points, seat_radius: 0.44 * spacing }
}
