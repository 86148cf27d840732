// The canvas: the pointer on it, and the loop that keeps it drawn.
import browser
import ./cues { Cues }
import ./display
import ./geometry { Point, canvas_span, margin }
import ./grid { Square, Tile }
import ./hand
import ./hints
import ./holding
import ./paint
import ./scene { Scene }
import ./session
import ./words

// The tile that the arrow keys are on, while they and not the pointer are in use.
var cursor: Tile? = none

// How often the browser has handed the canvas back empty, as it does when its GPU restarts.
var wipes = 0

// What was worked out for the shadow as it stands is put away while that's held somewhere else.
live is_shadow_held = holding.aim is some(:pillar(_))

live fallen = session.shown_turn.map(turn => turn.fallen()) else []

live all_cues = Cues {
  ..cues.for_hand(session.position, holding.pointer, holding.aim),
  inspected: holding.inspected,
  endangered: if @is_shadow_held { [] } else { session.endangered },
  strengths: cues.strengths_on(holding.shown_board),
  cursor: @cursor,
  fallen: @fallen,
  fallen_detail: if @is_shadow_held { :circles } else { :full },
  hint: hints.suggested.map(move => cues.arrow(session.position, move)),
  last_move: session.shown_turn.map(turn => cues.arrow(turn.before, turn.move)),
}

live shown_cues = if display.shows_strengths { @all_cues } else { @all_cues.by_eye() }

// Whatever else is showing, the painter is given every piece's figure.
tested claim if display.shows_strengths {
  @shown_cues.strengths == cues.strengths_on(holding.shown_board)
}

// Every circle has its fallen piece, unless the shadow is held, and then none does.
tested claim @shown_cues.fallen == @fallen
  and @shown_cues.fallen_detail.has_marks != @is_shadow_held

live can_grab = session.can_play
  and holding.pointer.at is some(point)
  and hand.grip_at(session.position, point) is not none

pub view Stage() {
  // Only the first finger that comes down plays.
  var pressing: Int? = none

  fn press(event: PointerEvent) {
    if event.button != 0 or (@pressing else event.id) != event.id { return }
    @pressing = event.id
    @cursor = none
    holding.press(point_of(event))
  }

  fn follow(event: PointerEvent) {
    if (@pressing else event.id) != event.id { return }
    @cursor = none
    holding.hover(point_of(event))
  }

  fn release(event: PointerEvent) {
    if @pressing != event.id { return }
    @pressing = none
    holding.release(point_of(event))
  }

  fn cancel() {
    @pressing = none
    holding.let_go()
  }

  <canvas
    id="board"
    role="application"
    tabindex="0"
    aria-label="Board. Use the arrow keys to move, and Enter to pick up and put down."
    class.can-grab={@can_grab}
    class.dragging={holding.pointer.is_dragging}
    on.pointerdown={press(event)}
    on.pointermove={follow(event)}
    on.pointerup={release(event)}
    on.pointercancel={cancel()}
    // Otherwise a tap that ends the game could also click the banner that appears beside it.
    on.touchend.prevent={}
    on.pointerleave={if @pressing is none and not event.touch { holding.hover(none) }}
    on.keydown={if @pressing is none { steer(event) }}
    on.blur={@cursor = none}
    on.mount={await animate(element)}
  ></canvas>
  <p id="cursor" class="sr-only" aria-live="polite">
    if @cursor is some(tile) { {words.place(session.position.board, tile)} }
  </p>
}

fn steer(event: KeyEvent) {
  match event.key {
    "ArrowLeft" => move_cursor(-1, 0)
    "ArrowRight" => move_cursor(1, 0)
    "ArrowUp" => move_cursor(0, -1)
    "ArrowDown" => move_cursor(0, 1)
    "Enter" | " " => if @cursor is some(tile) and not event.repeat {
      holding.press(geometry.center(tile))
      holding.release(geometry.center(tile))
    }
    else => return
  }

  event.prevent_default()
}

// The first press only shows the cursor, on d2.
fn move_cursor(across: Int, down: Int) {
  tile = match @cursor {
    some(from) =>
      grid.tile_at((grid.column(from) + across).clamp(0, 8), (grid.row(from) + down).clamp(0, 8))
    none => grid.tile_at(4, 6)
  }

  @cursor = tile
  holding.hover(geometry.center(tile))
}

fn point_of(event: PointerEvent) -> Point {
  scale = canvas_span / event.width
  Point { x: event.x * scale - margin, y: event.y * scale - margin }
}

// All that decides what's on the canvas, which is painted only when this changes.
data Picture { scene: Scene, cues: Cues, pixels: Int, pixel_ratio: F64, wipes: Int }

fn animate(canvas: HTMLCanvasElement) {
  pen = canvas.get_context("2d") else return
  canvas.on_contextrestored(_ => @wipes += 1)
  var scene = Scene(holding.shown_board)
  var drawn: Picture? = none
  var last_frame = await Window.next_frame()
  loop {
    pixels = fit_to_screen(canvas)
    picture = Picture {
      scene: copy scene,
      cues: @shown_cues,
      pixels,
      pixel_ratio: window.device_pixel_ratio,
      wipes: @wipes,
    }

    if drawn != picture {
      paint.draw(pen, F64(pixels), scene, @shown_cues)
      drawn = picture
    }

    now = await Window.next_frame()
    advance(edit scene, (now - last_frame) / 1000.0)
    last_frame = now
  }
}

fn advance(edit scene: Scene, elapsed: F64) {
  // A minute is long enough for everything to have come to rest.
  seconds = if Window.matches_media("(prefers-reduced-motion: reduce)") { 60.0 } else { elapsed }
  scene.advance(holding.shown_board, seconds)
  scene.strip(display.is_bare, seconds)
  if @shown_cues.held is some(square) and @shown_cues.carried_to is some(point) {
    scene.carry(square, point)
  }
}

// Gives the canvas one pixel for each of the screen's, and returns its width.
fn fit_to_screen(canvas: HTMLCanvasElement) -> Int {
  pixels = (F64(canvas.client_width) * window.device_pixel_ratio).round().to_int_clamped(1, 4096)
  if canvas.width != pixels or canvas.height != pixels {
    canvas.width = pixels
    canvas.height = pixels
  }

  pixels
}
