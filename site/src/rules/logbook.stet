// All that's saved: the moves of each game, and the player's best results.
import json { Json }
import ./charters { Charter, open_sky }
import ./game { Game, Move, Setup }

pub type Voyage = charter(Charter) | open_sky

pub data Logbook {
  voyage: Voyage = :charter(:first_harvest),
  seed: Int = 1,
  moves: Map<Voyage, List<Move>> = Map(),
  best_turns: Map<Charter, Int> = Map(),
  most_stars: Int = 0,
}

pub Logbook is Json

fn Logbook.setup(self) -> Setup {
  match @voyage {
    :charter(charter) => charter.setup()
    :open_sky => open_sky(@seed)
  }
}

// A game is rebuilt from its moves, so a damaged save can't break a rule. It just stops early.
pub fn Logbook.game(self) -> Game {
  var game = Game(@setup())
  for move in @moves.get(@voyage) else [] {
    game.play(move) catch _ { break }
  }

  game
}

// Keeps the game's moves, and its result if that's a new best.
pub fn Logbook.write(edit self, game: Game) {
  // A best result never gets worse.
  claim every charter, turn in old @best_turns {
    @best_turns.get(charter) is some(best) and best <= turn
  }

  claim @most_stars >= old @most_stars

  @moves[@voyage] = game.moves
  match (@voyage, game.outcome()) {
    (:charter(charter), :won) =>
      @best_turns[charter] = min(game.turn, @best_turns.get(charter) else game.turn)
    (:open_sky, :out_of_time) => @most_stars = max(@most_stars, game.stars)
    else => {}
  }
}

pub fn Logbook.take_back(edit self) {
  moves = @game().moves
  if not moves.is_empty() { @moves[@voyage] = moves[..moves.size - 1] }
}

pub fn Logbook.start_over(edit self) { @moves[@voyage] = [] }

pub fn Logbook.find_new_planet(edit self, seed: Int) {
  @voyage = :open_sky
  @seed = seed
  @start_over()
}
