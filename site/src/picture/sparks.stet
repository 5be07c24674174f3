// The flash that follows a cinch, and says what came of it.
import ../rules/flight { Haul }
import ../words { dollars }
import ./camera { Camera }
import ./shapes {
  Pen, ease_out, ember, faded, glow, gold, label, line, point, polar, progress, ring,
}

pub fn draw_sparks(pen: Pen, camera: Camera, haul: Haul, time: Int) {
  if not haul.caught.is_empty() {
    draw_burst(pen, camera, haul, time)
    return
  }

  faded(pen, 2.0 - 2.0 * progress(time, haul.time, 900), () => {
    // The rim is shown where it closed, so that the player can see how near they came.
    ring(pen, camera.show(haul.mouth.center), camera.pixels(haul.mouth.radius), 1.5, "{ember}70")
    for piece in haul.clipped {
      (place, radius) = (camera.show(piece.position(haul.time)), camera.pixels(piece.kind.radius))
      ring(pen, place, radius, 2.0, ember)
    }
  })
}

fn draw_burst(pen: Pen, camera: Camera, haul: Haul, time: Int) {
  (center, radius) = (camera.show(haul.mouth.center), camera.pixels(haul.mouth.radius))
  value = haul.after.load.value - haul.before.load.value
  age = progress(time, haul.time, 750)
  faded(pen, 1.0 - age, () => {
    glow(pen, center, radius * 1.3, gold)
    ring(
      pen,
      camera.show(haul.after.balance_point(time)),
      camera.scale * 4.0 * ease_out(age),
      2.0,
      gold,
    )

    // A richer catch throws more sparks. The odd multipliers scatter them evenly.
    for spark in 0..min(10 + value / 20, 50) {
      angle = F64(spark) * 2.4
      distance = radius * (0.6 + (F64(spark) * 0.37).floor_mod(1.0)) * ease_out(age)
      tail = distance * (0.7 + 0.3 * age)
      line(pen, center + polar(tail, angle), center + polar(distance, angle), 2.0, gold)
    }
  })

  rise = progress(time, haul.time, 1300)
  place = center - point(0.0, 20.0 + 44.0 * ease_out(rise))
  faded(pen, 3.0 - 3.0 * rise, () => label(pen, "+{dollars(value)}", place, 26, gold))
}
