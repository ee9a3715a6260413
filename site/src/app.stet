import icons { Icon }
import site
import widgets/dialog
import widgets/toasts
import widgets/tooltips
import ./desk
import ./rules/council { Council }
import ./rules/count { Round }
import ./rules/seating
import ./rules/tally { Tally }
import ./saving
import ./sharing { LinkQuestion }
import ./undo_keys
import ./views/chamber { Chamber }
import ./views/elected { Elected }
import ./views/entry_form { EntryForm }
import ./views/every_quotient { EveryQuotient }
import ./views/margins { Margins }
import ./views/ranked_quotients { RankedQuotients }
import ./views/summary { Summary }
import ./views/toolbar { Toolbar }

const config = site.Config { base: "./" }

view Page() {
  <div
    class="page"
    on.keydown={undo_keys.on_key(event)}
    on.beforeinput={undo_keys.before_input(event.handle)}
  >
    <header class="masthead">
      <hgroup>
        <h1>"Votes into council seats"</h1>
        <p>"An independent check of a proportional election. Your figures stay in this browser."</p>
      </hgroup>
      <Toolbar/>
    </header>
    if saving.is_lost {
      <p class="alert warning lost" role="alert">
        "Your saved count couldn’t be read. Please enter it again."
      </p>
    }
    <main>
      <div class="inputs"><EntryForm/></div>
      <div class="results">
        match desk.reading {
          :counted(tally) => <Results tally={tally}/>
          :stopped(obstacle) => <div class="empty" role="status">
            <Icon name={icons.vote}/><p>{obstacle.advice()}</p>
          </div>
        }
      </div>
    </main>
    <LinkQuestion/>
    <dialog.ConfirmDialog/>
    <toasts.ToastList/>
    <tooltips.Tooltips/>
  </div>
}

view Results(tally: Tally) {
  // The round and the contender whose quotient the pointer is on.
  var pointed: (Round, Size)? = none
  live lit = @pointed.map(((round, contender)) => seating.seats_won(tally.count, round, contender))
  live council = Council(tally)

  <Summary council={@council}/>
  <div class="side-by-side">
    <Chamber tally={tally} lit={@lit}/>
    <RankedQuotients tally={tally} on.point={@pointed = value}/>
  </div>
  if tally.has_candidates() { <Elected council={@council}/> }
  <Margins tally={tally}/>
  <EveryQuotient tally={tally}/>
  <footer class="signatures">
    <span>"Place and date"</span><span>"Entered by"</span><span>"Checked by"</span>
  </footer>
}
