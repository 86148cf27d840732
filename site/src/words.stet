// The sentences that tell a person what's going on.
import ./board { Board, Side }
import ./game { Fallen, Turn }
import ./grid { Square, Tile, name }
import ./rules { Move, Outcome, Position }
import ./shadow

pub fn signed(number: Int) -> Text {
  if number > 0 { "+{number}" } else if number < 0 { "−{-number}" } else { "0" }
}

pub table player(side: Side, is_against_page: Bool) -> Str {
  :rings   | true  => "You"
  :crosses | true  => "The page"
  :rings   | false => "Rings"
  :crosses | false => "Crosses"
}

pub fn score(captures: Int) -> Text {
  if captures >= rules.captures_to_win { return "{captures} captures" }
  "{captures} of {rules.captures_to_win} captures"
}

pub fn report(turn: Turn, is_against_page: Bool, shows_strengths: Bool) -> Text {
  mover = turn.before.turn
  deed = match turn.move {
    :step(from, to) if turn.captures(mover) == 0 => "moved {name(from)} to {name(to)}"
    :step(from, to) if not shows_strengths => "took {name(to)} with {name(from)}"
    :step(from, to) => "took {name(to)} with {name(from)}, {duel(turn.before.board, from, to)}"
    :pillar(_) => shadow_report(turn.fallen(), mover)
  }

  "{player(mover, is_against_page)} {deed}."
}

fn duel(board: Board, from: Square, to: Square) -> Text {
  "{signed(board.light.strength(from))} against {signed(board.light.strength(to))}"
}

fn shadow_report(fallen: [Fallen], mover: Side) -> Text {
  (won, lost) = (squares_of(fallen, mover.other()), squares_of(fallen, mover))
  deed = if won.is_empty() { "moved the shadow" } else { "ambushed {listed(won)}" }
  if lost.is_empty() { deed } else { "{deed}, but lost {listed(lost)}" }
}

fn squares_of(fallen: [Fallen], side: Side) -> List<Square> {
  fallen.filter(piece => piece.side == side).map(piece => piece.square)
}

// A line for each piece that fell, if the turn was an ambush.
pub fn why_they_fell(turn: Turn, shows_strengths: Bool) -> List<Text> {
  turn.fallen().map(piece => {
    pair = "{name(piece.square)} fell to {name(piece.hunter)}"
    if not shows_strengths { return "{pair}." }
    "{pair}, {duel(turn.after.board, piece.square, piece.hunter)}."
  })
}

pub fn listed(squares: [Square]) -> Text {
  var names = squares.map(name)
  last = names.pop() else return ""
  if names.is_empty() { last } else { "{names.join(", ")} and {last}" }
}

pub fn looking_back(count: Int, total: Int) -> Text {
  if count == 0 { "Looking back: the opening." } else { "Looking back: turn {count} of {total}." }
}

pub fn drop_question(count: Int) -> Text {
  if count == 1 { "Drop the last turn?" } else { "Drop the last {count} turns?" }
}

pub fn advice(move: Move) -> Text {
  match move {
    :step(from, to) => "Try {name(from)} to {name(to)}."
    :pillar(_) => "Try moving the pillar to the circled tile."
  }
}

// Why the rules don't allow a move.
pub fn refusal(position: Position, move: Move, shows_strengths: Bool) -> Text {
  :step(from, to) = move else return pillar_refusal(position)
  board = position.board
  if not board.are_enemies(from, to) or not grid.touches(from, to) {
    return "A piece steps to an empty square, straight or diagonally forward."
  }

  if not shows_strengths { return "Only a stronger piece captures." }
  is_tie = board.light.strength(from) == board.light.strength(to)
  rule = if is_tie { "Equal strengths never capture" } else { "Only a stronger piece captures" }
  "{rule}: it's {duel(board, from, to)}."
}

fn pillar_refusal(position: Position) -> Text {
  if position.player(position.turn).is_resting {
    "You moved the pillar last turn, so move a piece."
  } else {
    "The pillar goes at most {rules.pillar_reach} tiles in a turn."
  }
}

pub fn verdict(outcome: Outcome, is_against_page: Bool) -> Text {
  :won(side, victory) = outcome else return "It's a draw, with the captures equal."
  how = match victory {
    :captures => "on captures"
    :crossing => "by reaching the far row"
    :blockade => "by blocking every move"
  }

  "{player(side, is_against_page)} won {how}."
}

// What a screen reader says of a tile.
pub fn place(board: Board, tile: Tile) -> Text {
  if tile == shadow.tile_of(board.light.pillar) { return "The pillar" }
  square = Square.of(tile) else return "The rim, {rim_place(tile)}"
  owner = board.pieces[square]?.name else "empty"
  "{name(square)}: {owner}, strength {signed(board.light.strength(square))}"
}

fn rim_place(tile: Tile) -> Text {
  require not grid.is_square(tile)

  match (grid.column(tile), grid.row(tile)) {
    (0, 0) => "top left corner"
    (8, 0) => "top right corner"
    (0, 8) => "bottom left corner"
    (8, 8) => "bottom right corner"
    (0, _) => "left of {name(tile + 1)}"
    (8, _) => "right of {name(tile - 1)}"
    (_, 0) => "above {name(tile + grid.width)}"
    else => "below {name(tile - grid.width)}"
  }
}
