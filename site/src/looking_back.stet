// Going to another of the game's turns, by a button, a key or an entry in the list.
import ./chimes
import ./session
import ./solving

pub table Step | title: Str {
  first        | "First"
  back         | "Back"
  forward      | "Forward"
  latest       | "Latest"
}

// How many turns a step would leave on the board.
pub fn goal(step: Step) -> Int {
  match step {
    :first => 0
    :back => session.shown_count - 1
    :forward => session.shown_count + 1
    :latest => session.current.turns.size
  }
}

pub fn can_look_at(count: Int) -> Bool {
  solving.puzzle is none
    and 0 <= count <= session.current.turns.size
    and count != session.shown_count
}

pub fn look_at(count: Int) {
  claim never uses Storage
  claim never uses chimes.play

  if can_look_at(count) { session.show(count, keeps_pointer: true) }
}
