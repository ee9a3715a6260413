// Shows a margin at work, and leaves the sheet as it is.
import widgets/dialog
import ../desk
import ../rules/figures
import ../rules/moves { what_if }
import ../rules/seating
import ../rules/tally { Tally }
import ./hemicycle { Hemicycle }
import ./move_list { MoveList }

pub data Trial { row: Size, name: Text, votes: Int, change: Int }

pub view RecountDialog(tally: Tally, trial: Trial, on.close) {
  votes = figures.whole(trial.votes + trial.change)
  amount =
    figures.counted(trial.change.abs(), if trial.change > 0 { "more vote" } else { "fewer vote" })
  outcome = what_if(desk.current, it => it.entries[trial.row].override_votes(votes))

  <dialog.Dialog aria-labelledby="recount-title" on.close={on.close()}>
    <div class="stack">
      <hgroup>
        <h2 id="recount-title">"If {trial.name} had {amount}"</h2>
        <p>
          "Counted again with {votes} in place of {figures.whole(trial.votes)}. Your figures haven’t changed."
        </p>
      </hgroup>
      match outcome {
        :counted(after) => <Outcome before={tally} after={after}/>
        :stopped(:all_below_quorum(_, _)) => <p>
          "No list would reach the quorum, so no seat would be awarded."
        </p>
        :stopped(_) => <p>"No list would have a vote, so no seat would be awarded."</p>
      }
      <button class="primary" on.click={on.close()}>"Back to the count"</button>
    </div>
  </dialog.Dialog>
}

view Outcome(before: Tally, after: Tally) {
  moved = moves.between(before, after)
  lit = seating.seats(after.count).filter(seat => match seat {
    :held(at) => moved.any(move => move.party.number == after.party(at).number)
    :open(_) => true
  })

  <Hemicycle tally={after} lit={lit}/>
  <MoveList all={moved}/>
}
