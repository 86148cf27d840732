// Lighter by Comparison: a capture game in which every piece is the same gray.
import browser
import widgets/dialog
import ./chimes { Speaker, WebAudio }
import ./commands
import ./controls { Buttons, StripButton, Switches }
import ./help { Help }
import ./inspector { Inspector }
import ./modes { Modes }
import ./new_game { NewGame }
import ./paint
import ./scoreboard { Ending }
import ./session
import ./shapes
import ./stage { Stage }

with Speaker = WebAudio {}

// Every shape is part of a piece, or is painted before any piece. So no cue can be laid over a
// piece's gray.
claim never uses shapes.disc except [paint.draw_under_pieces, paint.draw_piece]
claim never uses shapes.circle except [paint.draw_under_pieces, paint.draw_piece]
claim never uses shapes.line except [paint.draw_under_pieces, paint.draw_piece]
claim never uses shapes.frame except [paint.draw_under_pieces]
claim never uses shapes.label except [paint.draw_under_pieces]
claim never uses paint.draw_under_pieces except [paint.draw]

// No turn is dropped unasked.
claim before session.play_from_here() { dialog.confirm returned true }

// Otherwise a reload would scroll to where the page was left, which may be far from the board.
task open_at_top { window.history.scroll_restoration = :manual }

view Page() {
  <main class="dark" on.keydown={commands.key_down(event)} on.keyup={commands.key_up(event)}>
    <header>
      <h1>"Lighter " <em>"by"</em> " Comparison"</h1>
      <p>"All the same gray, and stronger in dark company."</p>
    </header>
    <div class="stage">
      <Stage/>
      if session.is_over { <Ending/> }
    </div>
    // On an upright screen these come in another order, which style.css lists.
    <aside>
      <Modes/>
      <StripButton/>
      <Inspector/>
      <Buttons/>
      <div class="row"><Switches/></div>
    </aside>
    if commands.popup == :new_game { <NewGame on.close={commands.close()}/> }
    if commands.popup == :help { <Help on.close={commands.close()}/> }
    <dialog.ConfirmDialog/>
  </main>
}
