// Shows how much of the result is owed to the method, and how much to the alliances.
import ../desk
import ../rules/moves { what_if }
import ../rules/quotient { Method }
import ../rules/rounds
import ../rules/tally { Reading, Tally }
import ./move_list { MoveList }

pub view OtherRules(tally: Tally) {
  <dl class="other-rules" aria-label="Under other rules">
    for method in Method.all {
      if method == tally.count.election.method { continue }
      <Alternative
        title="With {method.title}"
        tally={tally}
        other={what_if(desk.current, it => it.method = method)}
      />
    }
    if not rounds.alliances(tally).is_empty() {
      <Alternative
        title="Without alliances"
        tally={tally}
        other={what_if(desk.current, it => it.dissolve_alliances())}
      />
    }
  </dl>
}

view Alternative(title: Str, tally: Tally, other: Reading) {
  match other {
    :counted(after) => {
      <dt>{title}</dt>
      <dd><MoveList all={moves.between(tally, after)}/></dd>
    }
    :stopped(:all_below_quorum(_, _)) => {
      <dt>{title}</dt>
      <dd class="muted">"No list would reach the quorum"</dd>
    }
    :stopped(_) => {}
  }
}
