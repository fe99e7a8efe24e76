import browser
import icons { Icon }
import widgets/toasts
import widgets/tooltips
import ./game
import ./keys
import ./pointing
import ./showing
import ./sound
import ./views/bench { AidButtons, Controls, HistoryButtons, MarkerControls, TurnList }
import ./views/candlestick { Candlestick }
import ./views/guidance { Guidance }
import ./views/help { Help }
import ./views/holding { held_height }
import ./views/plan_canvas { PlanCanvas }
import ./views/rooms { CommissionMenu, RoomHeading, RoomLinks }

view Page() {
  <div class="house dark" on.keydown={keys.press(event)}>
    <header class="masthead">
      <h1>"The Swiveling Room"</h1>
      <RoomLinks/>
      <div class="extras"><CommissionMenu/><Help/><SoundButton/></div>
    </header>
    <main>
      <RoomHeading/>
      <Plans/>
      <MarkerControls/>
      <Guidance/>
      <Bench/>
    </main>
    <toasts.ToastList/>
    <tooltips.Tooltips/>
  </div>
}

view SoundButton() {
  <button
    class="ghost small icon"
    aria-label={if sound.is_on { "Turn sound off" } else { "Turn sound on" }}
    on.click={sound.toggle()}
  >
    <Icon name={if sound.is_on { icons.volume_2 } else { icons.volume_x }}/>
  </button>
}

view Plans() {
  <div class="plans">
    <figure>
      <figcaption>
        <h3>"For visitors"</h3>
        <span class="tally">"{pointing.preview.marker().with_noun("card", "cards")} made"</span>
        <span class="likeness">"{game.verdict.percent_alike()}% alike"</span>
      </figcaption>
      <PlanCanvas scene={showing.your_room} label="Your room"/>
    </figure>
    <figure>
      <figcaption>
        <h3>"After dark"</h3>
        <span class="tally">
          "{pointing.preview.turned_back.with_noun("card", "cards")} turned back"
        </span>
        <span class="par">
          "The owner does it in {game.room.puzzle.answer.size.with_noun("turn", "turns")}"
        </span>
      </figcaption>
      <PlanCanvas scene={showing.night_plan} label="The plan for after dark"/>
    </figure>
  </div>
}

view Bench() {
  live ledger = held_height()

  <div
    class="below"
    class.solved={game.is_solved}
    style.--ledger-height={if @ledger.held is some(pixels) { "{pixels}px" }}
  >
    <section class="bench" aria-label="Your turns">
      <div class="ledger" on.mount={@ledger.watch(element)}>
        <header>
          <h3>"Your turns"</h3>
          <div class="aids"><AidButtons/><HistoryButtons/></div>
        </header>
        <TurnList/>
      </div>
      <Controls/>
    </section>
    <Candlestick/>
  </div>
}
