// A game of mooring towns in a giant planet's cloud bands.
import icons { Icon }
import widgets/dialog
import widgets/toasts
import widgets/tooltips
import ./board { Board }
import ./hand
import ./help { Help }
import ./inspector { Inspector }
import ./keys
import ./mouse
import ./panel { Figures, Outlook, TurnButtons }
import ./playback
import ./questions
import ./rules/logbook { Logbook }
import ./session
import ./sound
import ./timeline { Timeline }
import ./tray { Tray }
import ./voyages { Brief, CharterList, Ending }

// Whichever button is pressed, a game's moves are cleared only once the player has agreed.
claim before Logbook.start_over(_) { questions.may_discard returned true }

type Sheet = charters | help

var sheet: Sheet? = none

// Turns shouldn't pass while the player is reading.
fn show(chosen: Sheet) {
  playback.pause()
  @sheet = chosen
}

view Page() {
  <div
    class="game dark"
    on.keydown={keys.hear(event)}
    on.pointermove={mouse.track(event)}
    on.pointerleave={mouse.lose_track()}
    on.wheel={mouse.take_aim()}
  >
    <header class="masthead">
      <h1>"Towns on Sliding Clouds"</h1>
      <button class="ghost" aria-label="Charters" on.click={show(:charters)}>
        <Icon name={icons.scroll_text}/><span class="wide-only">"Charters"</span>
      </button>
      <button class="ghost" aria-label="How to play" on.click={show(:help)}>
        <Icon name={icons.book_open}/><span class="wide-only">"How to play"</span>
      </button>
      <button
        class="ghost icon sound"
        aria-label="Sound"
        aria-pressed={sound.is_on}
        data-tip="Sound"
        on.click={sound.toggle()}
      >
        <Icon name={if sound.is_on { icons.volume_2 } else { icons.volume_x }}/>
      </button>
    </header>
    <main>
      <div class="stage"><Board/><Timeline/><Tray/></div>
      <aside>
        <Brief/>
        // The outlook's length varies, so it goes last, where it can't move the buttons.
        <section class="progress" aria-label="Progress"><Figures/><TurnButtons/><Outlook/></section>
        <Inspector/>
      </aside>
    </main>
    if @sheet == Sheet.charters { <CharterList on.close={@sheet = none}/> }
    if @sheet == Sheet.help { <Help on.close={@sheet = none}/> }
    if playback.shows_ending { <Ending/> }
    <dialog.ConfirmDialog/>
    <toasts.ToastList/>
    <tooltips.Tooltips/>
  </div>
}
