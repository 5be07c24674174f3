// The canvases, which fill the window.
import browser
import ./picture/shapes { Pen, Point, point }
import ./picture/sky { draw_sky }

pub view Stage() {
  <canvas id="sky" aria-hidden="true" on.mount={await paint_sky(element)}></canvas>
}

// The sky has a canvas of its own, so that it needn't be painted for each frame.
fn paint_sky(canvas: HTMLCanvasElement) {
  pen = canvas.get_context("2d") else return
  loop {
    draw_sky(pen, fit_to_window(canvas, pen), :parking)
    await Window.wait_for(["resize"])
  }
}

// Returns the window's size, and sets the pen to draw in those units.
fn fit_to_window(canvas: HTMLCanvasElement, pen: Pen) -> Point {
  (width, height) = Window.size()
  size = point(F64(width), F64(height))

  // More than two pixels to a point costs a phone its frame rate, and hardly shows.
  sharpness = min(window.device_pixel_ratio, 2.0)
  pixels = ((size.x * sharpness).to_int_clamped(), (size.y * sharpness).to_int_clamped())
  if (canvas.width, canvas.height) != pixels {
    canvas.width = pixels.0
    canvas.height = pixels.1
  }

  pen.set_transform(sharpness, 0, 0, sharpness, 0, 0)
  pen.line_cap = :round
  pen.line_join = :round
  size
}
