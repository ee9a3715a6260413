import ../rules/moves { Move }
import ./paint { Name }

pub view MoveList(all: [Move]) {
  <ul class="moves">
    if all.is_empty() { <li class="muted">"The same seats"</li> }
    for move in all key move.party.number {
      <li>
        <Name name={move.party.name} colors={[move.party.color]}/>
        <span class="muted">" {move.from} → "</span><b>{move.to}</b>
      </li>
    }
  </ul>
}
