// The charter in hand, the list of them all, and the end of a game.
import icons { Icon }
import widgets/dialog
import ./hand
import ./playback
import ./questions
import ./rules/charters { Charter, Medal, open_sky_turns }
import ./rules/logbook { Voyage }
import ./save
import ./session
import ./wording

fn set_out(voyage: Voyage) {
  hand.let_go()
  session.set_out(voyage)
}

fn find_new_planet() {
  if await questions.find_new_planet() { hand.let_go() }
}

pub view Brief() {
  <section class="brief" aria-label="Your task">
    if save.is_unreadable {
      <p class="caution unreadable" role="alert">
        if save.was_readable {
          "Your save can't be read. Your next move will replace it with the game on show. If you've played in another tab, reload first."
        } else {
          "Your saved games and medals couldn't be read, so this is a fresh start."
        }
      </p>
    }
    if save.is_cut_short {
      <p class="caution" role="alert">
        "The rest of this game couldn't be replayed, so it stopped on turn {session.game.turn}."
      </p>
    }
    match save.book.voyage {
      :charter(charter) => {
        <hgroup>
          <p>"Charter {Int(charter) + 1} of {Charter.all.size}"</p>
          <h2>{charter.title}</h2>
        </hgroup>
        <p>{wording.brief(charter)}</p>
        <p class="aims">
          <span>"Chart {charter.constellation}"</span>
          <span class="medal gold">
            "by turn {charter.gold}"<span class="sr-only">" for gold"</span>
          </span>
          <span class="medal silver">
            "by {charter.silver}"<span class="sr-only">" for silver"</span>
          </span>
        </p>
      }
      :open_sky => {
        <hgroup><p>"Planet {save.book.seed}"</p><h2>"Open Sky"</h2></hgroup>
        <p>
          "No charter, and every band is yours. Chart all the stars that you can in {open_sky_turns} turns."
        </p>
        <p class="aims">
          <span>"Your best is {wording.stars(save.book.most_stars)}"</span>
          <button class="small" on.click={await find_new_planet()}>"New planet"</button>
        </p>
      }
    }
  </section>
}

pub view CharterList(on.close) {
  fn pick(voyage: Voyage) {
    set_out(voyage)
    on.close()
  }

  <dialog.Dialog class="charters" aria-label="Charters" on.close={on.close()}>
    <h2>"Charters"</h2>
    <ol>
      for charter in Charter.all {
        <Choice
          voyage={:charter(charter)}
          mark="{Int(charter) + 1}"
          title={charter.title}
          on.pick={pick(:charter(charter))}
        >
          if save.book.best_turns.get(charter) is some(turn) {
            <span class="medal {charter.medal_for(turn).name}">
              "{charter.medal_for(turn).name}, turn {turn}"
            </span>
          } else {
            <span class="muted">{wording.stars(charter.stars)}</span>
          }
        </Choice>
      }
      <Choice voyage={:open_sky} mark="∞" title="Open Sky" on.pick={pick(:open_sky)}>
        <span class="muted">
          if save.book.most_stars == 0 {
            "free play"
          } else {
            "best: {wording.stars(save.book.most_stars)}"
          }
        </span>
      </Choice>
    </ol>
    <footer><button on.click={on.close()}>"Close"</button></footer>
  </dialog.Dialog>
}

view Choice(voyage: Voyage, mark: Str, title: Str, children: view(), on.pick) {
  <li>
    <button class="plain" aria-current={voyage == save.book.voyage} on.click={on.pick()}>
      <b aria-hidden="true">{mark}</b><strong>{title}</strong>children()
    </button>
  </li>
}

pub view Ending() {
  live game = session.game

  <dialog.Dialog class="ending" aria-label="Result" on.close={playback.dismiss_ending()}>
    match save.book.voyage {
      :charter(charter) if @game.outcome() == :won => <Victory
        charter={charter}
        medal={charter.medal_for(@game.turn)}
      />
      :charter(charter) => {
        <h2>"The charter has run out"</h2>
        <p>"You charted {@game.stars} of {wording.stars(charter.stars)} in {@game.turn} turns."</p>
      }
      :open_sky => {
        <h2>"You charted {wording.stars(@game.stars)}"</h2>
        <p>"Your best on any planet is {save.book.most_stars}."</p>
      }
    }
    <footer>
      <button class="ghost" on.click={playback.dismiss_ending()}>"Look around"</button>
      <button autofocus={@game.outcome() != :won} on.click={await questions.start_over()}>
        "Play again"
      </button>
      <Onward is_first={@game.outcome() == :won}/>
    </footer>
  </dialog.Dialog>
}

view Victory(charter: Charter, medal: Medal) {
  <div class="award {medal.name}"><Icon name={icons.sparkles}/></div>
  <h2>"You charted {charter.constellation}"</h2>
  <p>
    "Done on turn {session.game.turn}, for a {medal.name} medal."
    if medal != :gold { " Gold takes {charter.gold} turns or fewer." }
  </p>
}

// The way on from a game that's over.
pub view Onward(is_first: Bool = false) {
  <button class="primary" autofocus={is_first} on.click={await go_on()}>
    match save.book.voyage {
      :charter(charter) => if charter.next() is none {
        "On to the open sky"
      } else {
        "Next charter"
      }
      :open_sky => "Another planet"
    }
  </button>
}

fn go_on() {
  :charter(charter) = save.book.voyage else return await find_new_planet()
  set_out(if charter.next() is some(next) { :charter(next) } else { :open_sky })
}
