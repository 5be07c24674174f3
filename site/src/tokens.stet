// Small pictures that several screens use.
import browser
import icons { Icon }
import ./picture/shapes { placed, point }
import ./picture/sprites { draw_sprite }
import ./rules/junk { Kind }

pub view Stars(count: Int) {
  <span class="stars" role="img" aria-label="{count} of 3 stars">
    for index in 0..3 { <Icon name={icons.star} class.earned={index < count}/> }
  </span>
}

pub view Portrait(kind: Kind) {
  <canvas
    key={kind}
    class="portrait"
    width="72"
    height="72"
    aria-hidden="true"
    on.mount={paint(element, kind)}
  ></canvas>
}

fn paint(canvas: HTMLCanvasElement, kind: Kind) {
  pen = canvas.get_context("2d") else return
  placed(pen, point(36.0, 36.0), -0.5, 35.0, () => draw_sprite(pen, kind))
}
