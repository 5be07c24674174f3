// The canvases, which fill the window, and the loop that keeps them moving.
import browser
import page
import ./cockpit { covered_places, reserved_places }
import ./game
import ./picture/areas { Area, Clearing }
import ./picture/camera { Camera }
import ./picture/outlook { Outlook }
import ./picture/scene { draw_scene, focus_of }
import ./picture/shapes { Pen, Point, point }
import ./picture/sky { draw_sky }
import ./picture/strip { draw_strip, strip_area }
import ./picture/tag_drawing { draw_tags }
import ./picture/tags { Tag, place_tags }
import ./pointers

// After a longer gap than this, the game slows down instead of jumping ahead.
const longest_frame = 100

pub view Stage() {
  <canvas
    id="sky"
    key={game.flight.orbit}
    aria-hidden="true"
    on.mount={await paint_sky(element)}
  ></canvas>
  <canvas
    id="stage"
    role="img"
    aria-label="The craft and its net, whirling among the junk"
    on.mount={
      pointers.listen_to_sky(element)
      await animate(element)
    }
  ></canvas>
}

fn animate(canvas: HTMLCanvasElement) {
  pen = canvas.get_context("2d") else return
  var last_frame: Int? = none, tags = List<Tag>()
  loop {
    now = (await Window.next_frame()).to_int_clamped()
    is_still = game.screen == :menu and Window.matches_media("(prefers-reduced-motion: reduce)")
    if not is_still {
      game.tick(now, (now - (last_frame else now)).clamp(0, longest_frame))
    }

    last_frame = now
    draw_frame(pen, fit_to_window(canvas, pen), edit tags)
  }
}

fn draw_frame(pen: Pen, size: Point, edit tags: List<Tag>) {
  pen.clear_rect(0, 0, size.x, size.y)
  (top_left, bottom_right) = room_for_rig(size, game.screen)
  focus = focus_of(game.flight.rig, game.shuttings, game.flight.time)
  camera = Camera(focus, top_left, bottom_right).kept_in(measure(size, reserved_places))
  draw_scene(pen, camera, game.flight, game.shuttings)

  clearing = measure(size, covered_places)
  outlook = Outlook(camera, clearing.window, game.flight, game.shuttings, game.forecast.chances)
  tags = place_tags(outlook, clearing, tags)
  draw_tags(pen, camera, game.flight, tags)
  if game.screen != :menu and game.flight.ending is none {
    draw_strip(pen, clearing.window, game.flight, game.forecast.chances)
  }
}

// The sky that's left by the menu, or else by the strip and the elements that the selectors find.
fn measure(size: Point, selectors: [Str]) -> Clearing {
  if game.screen == :menu {
    (from, to) = room_for_rig(size, :menu)
    return Clearing {
      window: Area.around(from.x, from.y, to.x - from.x, to.y - from.y),
      instruments: [],
    }
  }

  whole = Area.around(0.0, 0.0, size.x, size.y)
  var instruments: List<Area> = [strip_area(whole)]
  for selector in selectors {
    box = page.rect(selector) else continue
    instruments.push(Area.around(box.x, box.y, box.width, box.height))
  }

  Clearing { window: whole, instruments }
}

// The corners of the part of the window that the rig fills, unless an instrument is in the way.
fn room_for_rig(size: Point, screen: game.Screen) -> (Point, Point) {
  is_upright = size.y >= size.x
  match screen {
    :menu if is_upright => (Point {}, point(size.x, size.y * 0.4))
    :menu => (point(min(500.0, size.x * 0.6), 0.0), size)
    _ if is_upright => (point(0.0, 210.0), size - point(0.0, 70.0))
    _ if size.y < 540.0 => (Point {}, size - point(0.0, 40.0))
    else => (point(0.0, 40.0), size - point(0.0, 88.0))
  }
}

// The sky has a canvas of its own, so that it needn't be painted for each frame.
fn paint_sky(canvas: HTMLCanvasElement) {
  pen = canvas.get_context("2d") else return
  loop {
    draw_sky(pen, fit_to_window(canvas, pen), game.flight.orbit)
    await Window.wait_for(["resize"])
  }
}

// Returns the window's size, and sets the pen to draw in those units.
fn fit_to_window(canvas: HTMLCanvasElement, pen: Pen) -> Point {
  (width, height) = Window.size()
  size = point(F64(width), F64(height))

  // More than two pixels to a point costs a phone its frame rate, and hardly shows.
  sharpness = min(window.device_pixel_ratio, 2.0)
  pixels = ((size.x * sharpness).to_int_clamped(), (size.y * sharpness).to_int_clamped())
  if (canvas.width, canvas.height) != pixels {
    canvas.width = pixels.0
    canvas.height = pixels.1
  }

  pen.set_transform(sharpness, 0, 0, sharpness, 0, 0)
  pen.line_cap = :round
  pen.line_join = :round
  size
}
