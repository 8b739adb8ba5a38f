// The forecasts that the page shows, which count the district that the player is about to moor.
import ./hand
import ./looking
import ./rules/district_forecast { Event, events_for }
import ./rules/game { Game }
import ./rules/game_forecast { Future, Shipment }
import ./rules/shortfall { Shortfall, shortfall }
import ./session

pub live planned: Game = hand.trial else session.game

pub live future: Future = if hand.trial is some(trial) { Future(trial) } else { looking.future }

// The game on the turn that's in view.
pub live shown: Game = @future.on(looking.turn_in_view)

pub live shipments: List<Shipment> = @future.shipments(looking.turn_in_view)

pub live star_turns: List<Int> = @future.star_turns()

// How the game ends if nothing more is done.
pub live ending: Game = @future.ending()

pub live why_no_stars: Shortfall? = shortfall(@planned, @ending)

// What's coming to the district that's on the card, counted from today.
pub live events: List<Event> = if hand.subject_id is some(id) {
  events_for(@planned, id)
} else {
  []
}
