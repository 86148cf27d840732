// The panel that shows the arithmetic: one piece's sum, or what the shadow does to every piece.
import ./board { Board }
import ./colors
import ./display
import ./grid { Square, Tile }
import ./holding
import ./light { Light }
import ./recheck { Effect }
import ./scoreboard { Token }
import ./session
import ./shadow
import ./words { signed }

pub view Inspector() {
  <section class="inspector" aria-label="Strengths">
    if not display.shows_strengths {
      <Primer/>
    } else if holding.aim is some(:pillar(to)) {
      <Effects title="With the shadow here" effects={recheck.effects(session.position.board, to)}/>
    } else if holding.inspected is some(square) {
      <Lens board={holding.shown_board} square={square}/>
    } else if session.shown_turn is some(turn) and turn.move is :pillar(to) {
      <Effects title="Rechecked for that shadow" effects={recheck.effects(turn.before.board, to)}/>
    } else {
      <Primer/>
    }
  </section>
}

view Primer() {
  <ul class="primer">
    <li>
      <b>"Strength"</b>
      " is how much lighter a piece is than the eight tiles around it. "
      if display.shows_strengths { "Point at one to see." } else { "Judge it by eye." }
    </li>
    <li><b>"Step"</b> " forward, or onto a weaker neighbor to take it."</li>
    <li><b>"Drag the pillar"</b> " to ambush: every piece left beside a stronger enemy falls."</li>
    <li><b>"Win"</b> " with four captures, or by reaching the far row."</li>
  </ul>
}

view Lens(board: Board, square: Square) {
  <div class="lens">
    <div class="ring">
      for i, tile in grid.around(square) key i {
        if i == 4 {
          <div class="center">
            if board.pieces[square] is some(side) { <Token side={side}/> }
          </div>
        }
        <Term lit={board.light} tile={tile}/>
      }
    </div>
    <div>
      <h3>"Strength on {grid.name(square)}"</h3>
      <p class="total">{signed(board.light.strength(square))}</p>
      <small>"How much lighter a piece is than each tile around it, added up."</small>
    </div>
  </div>
}

view Term(lit: Light, tile: Tile) {
  live tone = F64(lit.tone(tile))
  live color = colors.tile(@tone, if shadow.covers(lit.pillar, tile) { 1.0 } else { 0.0 })

  <div
    class="term"
    style.background-color="rgb({@color.red} {@color.green} {@color.blue})"
    style.color={colors.ink(@tone)}
  >
    {signed(lit.contrast(tile))}
  </div>
}

view Effects(title: Str, effects: List<Effect>) {
  <h3>{title}</h3>
  if effects.is_empty() { <small>"No piece is affected."</small> }
  <ul class="effects">
    for effect in effects.sorted_by(listed => not listed.falls) {
      <li class.falls={effect.falls}>
        <Token side={effect.side}/>
        <span>
          "{grid.name(effect.square)} {signed(effect.before)}→" <b>{signed(effect.after)}</b>
          if effect.falls { <span class="sr-only">" falls"</span> }
        </span>
      </li>
    }
  </ul>
}
