import test_tabs { wait }
import ./helpers { board_with, step }
import ./playing { open_saved, steps }
import ./rules { Move, Position }

fn heard(move: Move) -> List<Int> {
  before = Position { board: board_with("c1 c3", "g7") }
  notes(Turn { before, move, after: before.after(move) })
}

test "a step into darker company rings higher" {
  expect heard(step("c1", "c2")) == [9] and heard(step("c3", "c4")) == [15]
}

type QuietSpeaker {}

QuietSpeaker is Speaker {
  fn sound(self, _tune: [Int]) {}
}

test "each move sounds once, if the switch is on, and looking back is silent"
    with test_tabs, Speaker = QuietSpeaker {} {
  tab = open_saved(:adelson, none, "d2-d3 d6-d5")
  steps(tab, "d3-d4")
  tab.click("Sound")
  steps(tab, "b6-a5")
  tab.click("Sound")
  steps(tab, "d4-d7 d4-d5")
  for key in ["j", "j", "k", "escape"] { tab.press(key) }
  wait(100ms)
  expect Speaker.sound.calls.map(call => call.args.tune) == [[15], [12, 19]]
}
