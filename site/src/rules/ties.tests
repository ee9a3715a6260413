import ../steps { count_of }
import ./count { Bloc }
import ./model { undecided }
import ./quotient { Method }
import ./quotient_table
import ./ranking
import ./swiss_worksheet
import ./table_steps { Step }

const between_blocs = Tie { round: :among, contenders: [0, 1], seats: 1, is_follow_up: false }

test "allies can tie for a seat that their alliance only ties for" {
  follow_up = Tie { round: :within(0), contenders: [0, 1], seats: 1, is_follow_up: true }
  expect all(count_of(each(1, 5), [[300, 300], [600]])) == [between_blocs, follow_up]
}

test "nothing follows if one ally is ahead, or if the alliance is in no tie" {
  expect all(count_of(5, [[301, 299], [600]])) == [between_blocs]
  expect all(count_of(5, [[300, 300], [601]])).is_empty()
  expect all(count_of(1, [[600], [600], [200, 200]])) == [between_blocs]
}

test "another seat ends a tie between two allies, but not one among three" {
  pair = Tie { round: :within(0), contenders: [0, 1], seats: 1, is_follow_up: false }
  expect all(count_of(3, [[300, 300], [600]])) == [between_blocs, pair]
  three = Tie { ..pair, contenders: [0, 2, 3] }
  expect all(count_of(3, [[190, 30, 190, 190], [600]]))
    == [between_blocs, three, Tie { ..three, seats: 2, is_follow_up: true }]
}

test "in every tiny election, the ties and each table's marks are the plain count's" {
  method = each(Method.hagenbach_bischoff, Method.sainte_lague, Method.modified_sainte_lague)
  seats = each(1..6)
  for code in 1..4 * 4 * 4 * 7 {
    blocs: List<Bloc> = [[code / 64], [code % 4, code / 4 % 4, code / 16 % 4]]
    count = count_of(seats, blocs, method: method)
    among = undecided(method, seats, blocs.map(bloc => bloc.sum(votes => Int(votes))))
    (shared, allies) = (count.within[1].seats, blocs[1].map(votes => Int(votes)))
    within = undecided(method, shared, allies)
    follow_up: List<Size> = if among.has(1) { undecided(method, shared + 1, allies) } else { [] }

    expect all(count).map(tie => tie.contenders)
      == [among, within, follow_up].filter(it => not it.is_empty())
    check_marks(count, :among, among)
    check_marks(count, :within(1), if within.is_empty() { follow_up } else { within })
  }
}

fn check_marks(count: Count, round: Round, tied: [Size]) {
  expect ranking.ranked(count, round).filter(it => it.fate == :tied).map(it => it.contender) == tied
  expect marked(quotient_table.steps(count, round, quotient_table.deciding_divisors(count, round)))
    == tied
  if count.election.method == :hagenbach_bischoff {
    expect marked(
      swiss_worksheet.steps(count.split(round), may_gain_seat: count.may_gain_seat(round))
    ) == tied
  }
}

// The column of each cell that's marked as tied.
fn marked(steps: [Step]) -> List<Size> {
  var columns = List<Size>()
  for step in steps {
    for at, cell in step.cells {
      if cell is :quotient(_, :tied) { columns.push(at) }
    }
  }

  columns.sorted()
}
