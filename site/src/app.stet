// A game of mooring towns in a giant planet's cloud bands.
import widgets/dialog
import widgets/toasts
import widgets/tooltips
import ./board { Board }
import ./inspector { Inspector }
import ./panel { Figures, Outlook, TurnButtons }
import ./tray { Tray }

view Page() {
  <div class="game dark">
    <header class="masthead"><h1>"Towns on Sliding Clouds"</h1></header>
    <main>
      <div class="stage"><Board/><Tray/></div>
      <aside>
        <section class="progress" aria-label="Progress"><Figures/><Outlook/><TurnButtons/></section>
        <Inspector/>
      </aside>
    </main>
    <dialog.ConfirmDialog/>
    <toasts.ToastList/>
    <tooltips.Tooltips/>
  </div>
}
