// The canvases, which fill the window, and the loop that keeps them moving.
import browser
import ./game
import ./layout { flight_layout, menu_layout }
import ./picture/camera { Camera }
import ./picture/outlook { Outlook }
import ./picture/scene { draw_scene, focus_of }
import ./picture/shapes { Pen, Point, point }
import ./picture/sky { draw_sky }
import ./picture/strip { draw_strip }
import ./picture/tag_drawing { draw_tags }
import ./picture/tags { Tag, place_tags }
import ./pointers

// After a longer gap than this, the game slows down instead of jumping ahead.
const longest_frame = 100

pub view Stage() {
  <canvas
    id="sky"
    key={game.flight.orbit}
    aria-hidden="true"
    on.mount={await paint_sky(element)}
  ></canvas>
  <canvas
    id="stage"
    role="img"
    aria-label="The craft and its net, whirling among the junk"
    on.mount={
      pointers.listen_to_sky(element)
      await animate(element)
    }
  ></canvas>
}

fn animate(canvas: HTMLCanvasElement) {
  pen = canvas.get_context("2d") else return
  var last_frame: Int? = none, tags = List<Tag>()
  loop {
    now = (await Window.next_frame()).to_int_clamped()
    is_still = game.screen == :menu and Window.matches_media("(prefers-reduced-motion: reduce)")
    if not is_still {
      game.tick(now, (now - (last_frame else now)).clamp(0, longest_frame))
    }

    last_frame = now
    draw_frame(pen, fit_to_window(canvas, pen), edit tags)
  }
}

fn draw_frame(pen: Pen, size: Point, edit tags: List<Tag>) {
  pen.clear_rect(0, 0, size.x, size.y)
  layout = if game.screen == :menu { menu_layout(size) } else { flight_layout(size) }
  focus = focus_of(game.flight.rig, game.shuttings, game.flight.time)
  camera = Camera(focus, layout.room, layout.for_rig)
  draw_scene(pen, camera, game.flight, game.shuttings)

  clearing = layout.for_tags
  outlook = Outlook(camera, clearing.window, game.flight, game.shuttings, game.forecast.chances)
  tags = place_tags(outlook, clearing, tags)
  draw_tags(pen, camera, game.flight, tags)
  if game.screen != :menu and game.flight.ending is none {
    draw_strip(pen, clearing.window, game.flight, game.forecast.chances)
  }
}

// The sky has a canvas of its own, so that it needn't be painted for each frame.
fn paint_sky(canvas: HTMLCanvasElement) {
  pen = canvas.get_context("2d") else return
  loop {
    draw_sky(pen, fit_to_window(canvas, pen), game.flight.orbit)
    await Window.wait_for(["resize"])
  }
}

// Returns the window's size, and sets the pen to draw in those units.
fn fit_to_window(canvas: HTMLCanvasElement, pen: Pen) -> Point {
  (width, height) = Window.size()
  size = point(F64(width), F64(height))

  // More than two pixels to a point costs a phone its frame rate, and hardly shows.
  sharpness = min(window.device_pixel_ratio, 2.0)
  pixels = ((size.x * sharpness).to_int_clamped(), (size.y * sharpness).to_int_clamped())
  if (canvas.width, canvas.height) != pixels {
    canvas.width = pixels.0
    canvas.height = pixels.1
  }

  pen.set_transform(sharpness, 0, 0, sharpness, 0, 0)
  pen.line_cap = :round
  pen.line_join = :round
  size
}
