// The flash that follows a cinch and says what came of it, and the puff that follows a throw.
import ../rules/flight { Haul }
import ../words { dollars }
import ./camera { Camera }
import ./shapes {
  Pen, disc, ease_out, ember, faded, glow, gold, ink, label, line, point, polar, progress, ring,
}

pub fn draw_sparks(pen: Pen, camera: Camera, haul: Haul, time: Int) {
  if haul.thrown is not none { return draw_puff(pen, camera, haul, time) }
  if not haul.caught.is_empty() {
    draw_burst(pen, camera, haul, time)
    return
  }

  faded(pen, 2.0 - 2.0 * progress(time, haul.time, 900), () => {
    // The rim is shown where it closed, so that the player can see how near they came.
    ring(pen, camera.show(haul.mouth.center), camera.pixels(haul.mouth.radius), 1.5, "{ember}70")
    for piece in haul.clipped {
      (place, radius) = (camera.show(piece.position(haul.time)), camera.pixels(piece.kind.radius))
      ring(pen, place, radius, 2.0, ember)
    }
  })
}

// A cloud billows out from where the piece left the net.
fn draw_puff(pen: Pen, camera: Camera, haul: Haul, time: Int) {
  (center, age) = (camera.show(haul.mouth.center), progress(time, haul.time, 700))
  spread = camera.scale * (1.5 + 4.0 * ease_out(age))
  faded(pen, 1.0 - age, () => {
    glow(pen, center, spread * 1.4, ink)
    for billow in 0..12 {
      place = center + polar(spread * (0.35 + F64(billow) * 0.05), F64(billow) * 2.4)
      disc(pen, place, spread * (0.42 - F64(billow) * 0.02), "{ink}48")
    }
  })
}

fn draw_burst(pen: Pen, camera: Camera, haul: Haul, time: Int) {
  (center, radius) = (camera.show(haul.mouth.center), camera.pixels(haul.mouth.radius))
  value = haul.after.load.value - haul.before.load.value
  age = progress(time, haul.time, 750)
  faded(pen, 1.0 - age, () => {
    glow(pen, center, radius * 1.3, gold)
    ring(
      pen,
      camera.show(haul.after.balance_point(time)),
      camera.scale * 4.0 * ease_out(age),
      2.0,
      gold,
    )

    // A richer catch throws more sparks. The odd multipliers scatter them evenly.
    for spark in 0..min(10 + value / 20, 50) {
      angle = F64(spark) * 2.4
      distance = radius * (0.6 + (F64(spark) * 0.37).floor_mod(1.0)) * ease_out(age)
      tail = distance * (0.7 + 0.3 * age)
      line(pen, center + polar(tail, angle), center + polar(distance, angle), 2.0, gold)
    }
  })

  rise = progress(time, haul.time, 1300)
  place = center - point(0.0, 20.0 + 44.0 * ease_out(rise))
  faded(pen, 3.0 - 3.0 * rise, () => label(pen, "+{dollars(value)}", place, 26, gold))
}
