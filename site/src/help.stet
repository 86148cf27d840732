// The rules in full.
import widgets/dialog
import widgets/shortcuts
import ./commands

pub view Help(on.close) {
  <dialog.Dialog class="help" aria-label="How to play" on.close={on.close()}>
    <h2 tabindex="-1" autofocus>"How to play"</h2>
    <h3>"Strength"</h3>
    <p>
      "On a scale from black, 0, to white, 10, every piece is a 5. Lit tiles run from 6 to 9, and "
      "the shadow takes 5 off each tile whose center it covers. A piece's strength is how much "
      "lighter it is than each of the eight tiles around it, added up. The rim counts, and so do "
      "tiles under other pieces. The tile under the piece itself doesn't, whatever your eyes say."
    </p>
    <h3>"On your turn, do one of these"</h3>
    <ul>
      <li><b>"Step"</b> " a piece to an empty square, straight or diagonally forward."</li>
      <li>
        <b>"Take"</b>
        " a weaker neighbor in any direction, by stepping onto it. Equal strengths never capture."
      </li>
      <li>
        <b>"Move the pillar"</b>
        " up to four tiles along the rim. Then every piece that's beside a stronger enemy falls at "
        "once, yours too. You can't move it on two of your turns in a row."
      </li>
    </ul>
    <h3>"Winning"</h3>
    <p>
      "Make four captures, reach the far row, or leave the other side with no move. If one ambush "
      "brings both sides to four or more, the higher score wins, and a tie is a draw."
    </p>
    <h3>"Fallen pieces"</h3>
    <p>
      "Until the next turn, each piece that an ambush took is shown faded in a red circle, with its "
      "mark and its strength under the shadow that took it. By eye, it has only its mark. It's out "
      "of play: its square is empty, and a piece may step there. The circles are empty while the "
      "pillar is held somewhere else, and a piece that's taken by a step leaves nothing."
    </p>
    <h3>"Looking back"</h3>
    <p>
      "Choose a turn in a game's list to see the position after it, or step with First, Back, "
      "Forward and Latest. That changes nothing: no piece can be picked up, and the page waits until "
      "you return. "
      <b>"Play from here"</b>
      " drops the later turns, and the game goes on from the "
      "one that's shown. Puzzles have no list."
    </p>
    <p>
      "After an ambush, a line for each fallen piece names the strongest enemy beside it under the "
      "new shadow, even one that fell too. The board joins those pairs, as it does while the pillar "
      "is held. By eye, the lines have no strengths and no pairs are drawn."
    </p>
    <p>
      "Once a game is over, the list shows where it was lost. " <b>"Missed a win"</b> " means that "
      "another move would have won at once. "
      <b>"Allowed a win"</b>
      " means that the other side had "
      "then won, or could force a win within two of its moves, and another move would have avoided "
      "that. A draw is nobody's win."
    </p>
    <h3>"Keys"</h3>
    <p>
      "Hold " <kbd>"B"</kbd> " to strip the background away. With the board in focus, the arrow "
      "keys move a cursor, and " <kbd>"Enter"</kbd> " picks up and puts down."
    </p>
    <shortcuts.Sheet commands={commands.all}/>
    <footer><button class="primary" on.click={on.close()}>"Got it"</button></footer>
  </dialog.Dialog>
}
