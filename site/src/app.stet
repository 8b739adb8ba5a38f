// A game of mooring towns in a giant planet's cloud bands.
import icons { Icon }
import widgets/dialog
import widgets/toasts
import widgets/tooltips
import ./board { Board }
import ./help { Help }
import ./inspector { Inspector }
import ./keys
import ./panel { Figures, Outlook, TurnButtons }
import ./session
import ./sound
import ./tray { Tray }
import ./voyages { Brief, CharterList, Ending }

var shows_charters = false
var shows_help = false

view Page() {
  <div class="game dark" on.keydown={keys.hear(event)}>
    <header class="masthead">
      <h1>"Towns on Sliding Clouds"</h1>
      <button class="ghost" aria-label="Charters" on.click={@shows_charters = true}>
        <Icon name={icons.scroll_text}/><span class="wide-only">"Charters"</span>
      </button>
      <button class="ghost" aria-label="How to play" on.click={@shows_help = true}>
        <Icon name={icons.book_open}/><span class="wide-only">"How to play"</span>
      </button>
      <button
        class="ghost icon sound"
        aria-label="Sound"
        aria-pressed={sound.is_on}
        data-tip="Sound"
        on.click={sound.toggle()}
      >
        <Icon name={if sound.is_on { icons.volume_2 } else { icons.volume_x }}/>
      </button>
    </header>
    <main>
      <div class="stage"><Board/><Tray/></div>
      <aside>
        <Brief/>
        <section class="progress" aria-label="Progress"><Figures/><Outlook/><TurnButtons/></section>
        <Inspector/>
      </aside>
    </main>
    if @shows_charters { <CharterList on.close={@shows_charters = false}/> }
    if @shows_help { <Help on.close={@shows_help = false}/> }
    if session.shows_ending { <Ending/> }
    <dialog.ConfirmDialog/>
    <toasts.ToastList/>
    <tooltips.Tooltips/>
  </div>
}
