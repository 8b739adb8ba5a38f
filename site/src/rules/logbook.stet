// All that's saved: the moves of each game, and the player's best results.
import json { Json }
import ./charters { Charter, open_sky }
import ./game { Game, Move }

pub type Voyage = charter(Charter) | open_sky

pub data Logbook {
  voyage: Voyage = :charter(:first_harvest),
  seed: Int = 1,
  moves: Map<Voyage, List<Move>> = Map(),
  best_turns: Map<Charter, Int> = Map(),
  most_stars: Int = 0,
}

pub Logbook is Json

fn Logbook.start(self) -> Game {
  match @voyage {
    :charter(charter) => Game(charter.setup())
    :open_sky => Game(open_sky(@seed))
  }
}

// The game that these moves lead to, or none if any of them is refused.
spec fn replayed(start: Game, moves: [Move]) -> Game? {
  claim if result is some(game) { game.moves == start.moves + moves }

  last = moves.last() else return start
  earlier = replayed(start, moves[..moves.size - 1]) else return none
  earlier.tried(last)
}

proof fn replays_in_part(start: Game, moves: [Move], count: Int) {
  require 0 <= count <= moves.size and replayed(start, moves) is not none
  claim replayed(start, moves[..count]) is not none

  if count < moves.size { replays_in_part(start, moves[..moves.size - 1], count) }
}

// A game is rebuilt from its moves, so a damaged save can't break a rule. It just stops early.
pub fn Logbook.game(self) -> Game {
  claim never panics
  spec saved = @moves.get(@voyage) else []
  claim replayed(@start(), result.moves) == result
  claim if replayed(@start(), saved) is some(whole) { result == whole }

  // No saved move is left out, unless it's refused or comes after one that is.
  claim result.moves.size <= saved.size and result.moves == saved[..result.moves.size]
  claim if saved.get(result.moves.size) is some(next) { result.refusal(next) is not none }

  var game = @start()
  for count, move in @moves.get(@voyage) else [] {
    invariant replayed(@start(), saved[..count]) == game

    proof if replayed(@start(), saved) is not none { replays_in_part(@start(), saved, count + 1) }
    game.play(move) catch _ { break }
  }

  game
}

// Whether some saved moves couldn't be replayed. It's given `game()`, which is slow to work out.
pub fn Logbook.is_cut_short(self, game: Game) -> Bool {
  claim if game == @game() {
    result == (replayed(@start(), @moves.get(@voyage) else []) is none)
  }

  game.moves.size < (@moves.get(@voyage)?.size else 0)
}

spec fn keeps_other_games(was: Logbook, now: Logbook) -> Bool {
  (now.voyage, now.seed) == (was.voyage, was.seed) and every voyage: Voyage {
    voyage == now.voyage or now.moves.get(voyage) == was.moves.get(voyage)
  }
}

spec fn keeps_bests(was: Logbook, now: Logbook) -> Bool {
  now.best_turns == was.best_turns and now.most_stars == was.most_stars
}

// Keeps the game's moves, and its result if that's a new best.
pub fn Logbook.write(edit self, game: Game) {
  // A best turn never gets worse.
  claim every charter, turn in old @best_turns {
    @best_turns.get(charter) is some(best) and best <= turn
  }

  // A best result is one that was really reached, in a finished game.
  claim every charter: Charter {
    if @voyage == :charter(charter) and game.outcome() == :won {
      @best_turns.get(charter) is some(best)
        and best <= game.turn
        and (best == game.turn or best == (old @best_turns).get(charter))
    } else {
      @best_turns.get(charter) == (old @best_turns).get(charter)
    }
  }

  claim if @voyage == :open_sky and game.outcome() == :out_of_time {
    @most_stars == max(old @most_stars, game.stars)
  } else {
    @most_stars == old @most_stars
  }

  claim keeps_other_games(old self, self)

  @moves[@voyage] = game.moves
  match (@voyage, game.outcome()) {
    (:charter(charter), :won) =>
      @best_turns[charter] = min(game.turn, @best_turns.get(charter) else game.turn)
    (:open_sky, :out_of_time) => @most_stars = max(@most_stars, game.stars)
    else => {}
  }
}

pub fn Logbook.take_back(edit self) {
  claim keeps_other_games(old self, self) and keeps_bests(old self, self)

  moves = @game().moves
  if not moves.is_empty() { @moves[@voyage] = moves[..moves.size - 1] }
}

pub fn Logbook.start_over(edit self) {
  claim @game() == @start()
  claim keeps_other_games(old self, self) and keeps_bests(old self, self)

  @moves[@voyage] = []
}

pub fn Logbook.find_new_planet(edit self, seed: Int) {
  claim @game() == Game(open_sky(seed))
  claim keeps_other_games(Logbook { ..old self, voyage: :open_sky, seed }, self)
  claim keeps_bests(old self, self)

  @voyage = :open_sky
  @seed = seed
  @start_over()
}

// The page plays a turn by `end_turn`, for its report, and then shows the game that it replays from
// the save. This is proved to find that the two agree. The next function can't say that, since it
// plays by `tried`, and says nothing of a move that `tried` refuses.
pub fn saves_the_turn_shown(take book: Logbook) -> Bool {
  claim result

  var saved = book, next = saved.game()
  if next.outcome() != :playing { return true }
  spec shown = next
  spec start = saved.start()
  _ = next.end_turn()
  prove next.moves[..next.moves.size - 1] == shown.moves
  prove shown.tried(:end_turn) == next
  prove replayed(start, next.moves) == next
  saved.write(next)
  prove saved.start() == start
  prove saved.moves.get(saved.voyage) == next.moves
  saved.game() == next
}

// Likewise, a move that's saved is the one that's then shown, and Undo takes back just that move.
pub fn saves_and_takes_back(take book: Logbook, move: Move) -> Bool {
  claim result

  var saved = book
  shown = saved.game()
  next = shown.tried(move) else return true
  prove next.moves[..next.moves.size - 1] == shown.moves
  saved.write(next)
  if saved.game() != next { return false }
  saved.take_back()
  saved.game() == shown
}
