// The canvas: its frames, and aiming by mouse, finger or keys.
import browser
import ./actions
import ./aiming
import ./clock
import ./game
import ./hints
import ./ids
import ./paint/brush { picture_height, picture_width }
import ./paint/mark { is_on_mark }
import ./paint/picture { paint_picture }
import ./paint/poses { Poses }
import ./paint/scene { Scene }
import ./presses { click_counts_for_puff, is_let_go_inside, is_new_keystroke }
import ./rules/space { Point }

const longest_frame_ms = 250.0
const arrow_step = 10

// The overlay is the tags and the mark. On a canvas that's narrower than this, it shrinks less than
// the picture does.
const full_size_overlay_width = 720.0

// How far the wheel has to turn to change the puff by one unit.
const wheel_step = 50.0

pub view Stage() {
  var is_mouse = true
  var wheel_turn = 0.0

  // A finger hides what it points at, so it only aims, and the Puff button does the rest.
  fn press(event: PointerEvent) {
    @is_mouse = not (event.touch or event.pen)
    if @is_mouse { aiming.hover_at(place_of(event)) } else { aiming.aim_at(place_of(event)) }
  }

  fn click(event: PointerEvent) {
    if not @is_mouse or not is_let_go_inside(event) { return }
    if not click_counts_for_puff(event, game.phase) { return }
    aiming.hover_at(place_of(event))
    actions.press_sea(event.time_stamp)
  }

  fn turn_wheel(event: PointerEvent) {
    if not sizes_puff(event) { return }
    event.prevent_default()
    @wheel_turn += event.dy
    if @wheel_turn.abs() < wheel_step { return }
    aiming.choose_size(aiming.size + (if @wheel_turn < 0.0 { 1 } else { -1 }))
    @wheel_turn = 0.0
  }

  // allow(a11y): Space and Enter do what a click does, in `aim_or_puff`.
  <canvas
    id={ids.sea}
    tabindex="0"
    autofocus
    role="application"
    aria-label="The sea. Arrow keys aim, and Space puffs."
    on.mount={await animate(element)}
    on.pointerdown={press(event)}
    on.pointermove={follow(event)}
    on.pointerleave={aiming.hover_at(none)}
    on.click={click(event)}
    on.wheel={turn_wheel(event)}
    on.keydown={aim_or_puff(event)}
  ></canvas>
}

fn follow(event: PointerEvent) {
  if drags_aim(event) { aiming.aim_at(place_of(event)) } else { aiming.hover_at(place_of(event)) }
}

// Whether the aim stays where this pointer leaves it. Otherwise it's only borrowed.
fn drags_aim(event: PointerEvent) -> Bool { event.touch or (event.pen and event.pressure > 0.0) }

// With one of these keys held, the wheel is the browser's. A trackpad's pinch comes with Ctrl.
fn sizes_puff(wheel: PointerEvent) -> Bool { not (wheel.ctrl or wheel.alt or wheel.meta) }

// Anywhere on the mark stands for the aim that was shown.
fn place_of(event: PointerEvent) -> Point {
  scale = picture_width / event.width
  place = Point {
    x: (event.x * scale).round().to_int_clamped(),
    y: (event.y * scale).round().to_int_clamped(),
  }

  shown = hints.marked else return place
  if is_on_mark(place, game.dive, shown, overlay_zoom_at(event.width)) { shown.aim } else { place }
}

fn overlay_zoom_at(canvas_width: F64) -> F64 {
  (full_size_overlay_width / max(canvas_width, 1.0)).clamp(1.0, 1.9)
}

fn aim_or_puff(event: KeyEvent) {
  if event.ctrl or event.alt or event.meta { return }
  step = if event.shift { 1 } else { arrow_step }
  match event.key {
    "ArrowLeft" => aiming.nudge_aim(-step, 0)
    "ArrowRight" => aiming.nudge_aim(step, 0)
    "ArrowUp" => aiming.nudge_aim(0, -step)
    "ArrowDown" => aiming.nudge_aim(0, step)
    " " | "Enter" => if is_new_keystroke(event) { actions.press_sea(event.time_stamp) }
    else => return
  }

  event.prevent_default()
}

fn animate(canvas: HTMLCanvasElement) {
  pen = canvas.get_context("2d") else return
  var poses = Poses(game.dive), posed_wreck = game.wreck_index
  var last_frame = await Window.next_frame()
  loop {
    now = await Window.next_frame()

    // A hidden tab gets no frames, so a long gap counts as a short one.
    seconds = min(now - last_frame, longest_frame_ms) / 1000.0
    last_frame = now
    if posed_wreck != game.wreck_index {
      (poses, posed_wreck) = (Poses(game.dive), game.wreck_index)
    }

    events = clock.advance(seconds)
    poses.follow(game.dive, aiming.puff.aim, events, seconds)
    if Window.matches_media("(prefers-reduced-motion: reduce)") {
      poses.skip_salvage()
    } else {
      poses.seconds += seconds
    }

    scale = fit(canvas)
    pen.set_transform(scale, 0, 0, scale, 0, 0)
    paint_picture(pen, Scene {
      dive: game.dive,
      puff: aiming.puff,
      marked: hints.marked,
      poses,
      overlay_zoom: overlay_zoom_at(F64(canvas.client_width)),
    })
  }
}

// Gives the canvas a pixel for each of the screen's, and returns how many go to a unit of the sea.
fn fit(canvas: HTMLCanvasElement) -> F64 {
  width = (F64(canvas.client_width) * min(window.device_pixel_ratio, 2.0)).to_int_clamped(1, 2400)
  scale = F64(width) / picture_width
  height = (picture_height * scale).round().to_int_clamped()
  if canvas.width != width { canvas.width = width }
  if canvas.height != height { canvas.height = height }
  scale
}
