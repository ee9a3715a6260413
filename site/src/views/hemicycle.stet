// The drawing of the chamber.
import ../rules/figures
import ../rules/rounds
import ../rules/seating { Point, Seat }
import ../rules/tally { Party, Tally }
import ./paint { channels, is_light }

const scale = 200.0

// If there are `lit` seats, the others fade.
pub view Hemicycle(tally: Tally, lit: List<Seat>? = none) {
  live seats = seating.seats(tally.count)
  live plan = seating.plan(@seats.size)
  live size = figures.whole(@seats.size)

  <svg
    class="hemicycle"
    viewBox="-232 -232 464 238"
    role="img"
    aria-label="A chamber of {figures.counted(@seats.size, "seat")}"
  >
    for bloc in rounds.alliances(tally) {
      <Band name={rounds.bloc_name(tally, bloc)} bloc={bloc} seats={@seats}/>
    }
    for i, seat in @seats key i {
      <g class="seat" class.faded={lit is some(shown) and not shown.has(seat)}>
        <Chair
          tally={tally}
          seat={seat}
          point={@plan.points[i]}
          radius={scale * @plan.seat_radius}
        />
      </g>
    }
    <text class="size" y="-22">{@size}</text>
    <text class="caption" y="-4">{figures.noun_after(@size, "seat")}</text>
  </svg>
}

// A seat has its list's name if there's room, so that the drawing can be read without its colors.
view Chair(tally: Tally, seat: Seat, point: Point, radius: F64) {
  (x, y) = (scale * point.x(), scale * point.y())

  match seat {
    :held(at) => {
      party = tally.party(at)
      (red, green, blue) = channels(party.color)
      <circle cx={x} cy={y} r={radius} fill="rgb({red} {green} {blue})" data-tip={party.name}/>
      if radius >= 15.0 {
        <text
          class="mark"
          class.on-light={is_light(party.color)}
          x={x}
          y={y}
          font-size={0.54 * radius}
        >
          {mark(tally, party)}
        </text>
      }
    }
    :open(_) => {
      <circle class="open" cx={x} cy={y} r={radius} data-tip="Awaits a tie-break"/>
      <text class="mark unknown" x={x} y={y} font-size={5.0 + 0.6 * radius}>"?"</text>
    }
  }
}

// A list has its number instead if it has no short name, or one that could be another's mark.
fn mark(tally: Tally, party: Party) -> Text {
  short = short_name(party.name)
  namesakes = tally.positions().count(at => short_name(tally.party(at).name) == short)
  if short.is_empty() or namesakes > 1 or short.starts_with("#") {
    "#{party.number}"
  } else {
    short
  }
}

const max_letters = 4

// A long name is cut to its initials, or if it's one word, to its first letters.
fn short_name(name: Str) -> Text {
  if name.char_count() <= 5 { return name }
  words = name.split(' ').filter(word => not word.is_empty())
  if words.size < 2 { return first_letters(name, max_letters) }

  var letters = ""
  for next in words.map(initial) {
    if letters.char_count() + next.char_count() > max_letters { break }
    letters.add(next)
  }

  letters
}

// A number is kept whole, or List 12 would look like List 1.
fn initial(word: Str) -> Text {
  if word.to_int() is none { first_letters(word, 1) } else { word }
}

fn first_letters(text: Str, limit: Int) -> Text {
  var letters = ""
  for char in text.chars {
    if letters.char_count() < limit { letters.push_char(char) }
  }

  letters
}

// An arc over an alliance's seats.
view Band(name: Str, bloc: Size, seats: [Seat]) {
  first = seats.find_where(seat => seat.bloc() == bloc) else return
  from = F64(first) / F64(seats.size)
  width = F64(seats.count(seat => seat.bloc() == bloc)) / F64(seats.size)
  gap = min(0.008, width / 4.0)
  radius = 1.04 * scale
  start = Point { turn: from + gap, radius }
  end = Point { turn: from + width - gap, radius }

  <path class="band" d="M {start.x()} {start.y()} A {radius} {radius} 0 0 1 {end.x()} {end.y()}"/>

  // A short arc has no room for a name.
  if width >= 0.09 {
    <text
      class="caption band-name"
      y={-radius - 7.0}
      transform="rotate({180.0 * (from + width / 2.0) - 90.0})"
    >
      {name}
    </text>
  }
}
