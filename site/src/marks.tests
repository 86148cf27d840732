import random
import ./floors { Floor }
import ./game { Game }
import ./helpers { lost_to_watchful, moves_in, slow_win }
import ./puzzles { Puzzle }

fn marked(moves: Str) -> List<Text> {
  var played = Game(rules.opening(:vasarely))
  for move in moves_in(moves) { expect played.play(move) }
  var found = List<Text>()
  for index, turn in played.turns {
    if mark_of(turn) is some(mark) { found.push("{index + 1} {mark.name}") }
  }

  found
}

test "turns of either side are marked, and one that both misses and allows a win only missed it" {
  expect marked(slow_win) == ["8 allowed", "9 missed", "10 allowed"]

  // Each side is a step from the far row at turn 9.
  expect marked("b2-a3 f6-g5 a3-a4 g5-g4 a4-a5 g4-g3 a5-a6 g3-g2 d2-d3").last() == "9 missed"
}

test "an ambush that loses the game has allowed a win" {
  expect marked("b2-b3 f6-g5 b3-a4 g5-g4 a4-a5 d6-d5 a5-b6 0") == ["8 allowed"]
}

test "a turn isn't marked once no move would have helped" {
  expect marked(lost_to_watchful) == ["11 allowed"]
}

fn mark_for(before: Position, move: Move) -> Mark? {
  mark_of(Turn { before, move, after: before.after(move) })
}

test "a draw is nobody's win" {
  start = Puzzle.friendly_fire.start()
  drawing = start.moves().filter(move => start.after(move).outcome() == :drawn)
  expect not drawing.is_empty() and drawing.all(move => mark_for(start, move) == :missed)
}

// Whether a side has won, or can force a win with this many more moves of its own.
fn can_force(position: Position, side: Side, moves: Int) -> Bool {
  if position.outcome() is some(outcome) { return outcome is :won(winner, _) and winner == side }
  if moves == 0 { return false }
  nexts = position.moves().map(move => position.after(move))
  if position.turn == side { return nexts.any(next => can_force(next, side, moves - 1)) }
  nexts.all(next => can_force(next, side, moves))
}

fn plain_mark(before: Position, played: Move) -> Mark? {
  winning = before.moves().filter(move => can_force(before.after(move), before.turn, 0))
  if not winning.is_empty() and not winning.has(played) { return :missed }
  is_losing = can_force(before.after(played), before.turn.other(), 2)
  others = before.moves().filter(move => move != played)
  if is_losing and others.any(move => not can_force(before.after(move), before.turn.other(), 2)) {
    return :allowed
  }

  none
}

test "every turn of a careless game has the mark that a plain search gives it" {
  set_time_limit(120s)
  var position = rules.opening(each(Floor.all))
  var rng = random.new(each(0..2))
  while position.outcome() is none {
    moves = position.moves()
    move = moves[rng.below(moves.size)]
    expect mark_for(position, move) == plain_mark(position, move)
    position = position.after(move)
  }
}
