// The flash that follows a cinch and says what came of it, and the puff that follows a throw.
import ../rules/flight { Shutting }
import ../rules/junk { Piece }
import ../words { dollars }
import ./camera { Camera }
import ./shapes {
  Pen, disc, ease_out, ember, faded, glow, gold, ink, label, line, point, polar, progress, ring,
}

pub fn draw_sparks(pen: Pen, camera: Camera, shutting: Shutting, time: Int) {
  match shutting.cause {
    :throw(_) => draw_puff(pen, camera, shutting, time)
    :cinch([], clipped) => draw_miss(pen, camera, shutting, clipped, time)
    :cinch(_, _) => draw_burst(pen, camera, shutting, time)
  }
}

fn draw_miss(pen: Pen, camera: Camera, cinch: Shutting, clipped: [Piece], time: Int) {
  faded(pen, 2.0 - 2.0 * progress(time, cinch.time, 900), () => {
    // The rim is shown where it closed, so that the player can see how near they came.
    ring(pen, camera.show(cinch.mouth.center), camera.pixels(cinch.mouth.radius), 1.5, "{ember}70")
    for piece in clipped {
      (place, radius) = (camera.show(piece.position(cinch.time)), camera.pixels(piece.kind.radius))
      ring(pen, place, radius, 2.0, ember)
    }
  })
}

// A cloud billows out from where the piece left the net.
fn draw_puff(pen: Pen, camera: Camera, throw: Shutting, time: Int) {
  (center, age) = (camera.show(throw.mouth.center), progress(time, throw.time, 700))
  spread = camera.scale * (1.5 + 4.0 * ease_out(age))
  faded(pen, 1.0 - age, () => {
    glow(pen, center, spread * 1.4, ink)
    for billow in 0..12 {
      place = center + polar(spread * (0.35 + F64(billow) * 0.05), F64(billow) * 2.4)
      disc(pen, place, spread * (0.42 - F64(billow) * 0.02), "{ink}48")
    }
  })
}

fn draw_burst(pen: Pen, camera: Camera, cinch: Shutting, time: Int) {
  (center, radius) = (camera.show(cinch.mouth.center), camera.pixels(cinch.mouth.radius))
  value = cinch.after.load.value - cinch.before.load.value
  age = progress(time, cinch.time, 750)
  faded(pen, 1.0 - age, () => {
    glow(pen, center, radius * 1.3, gold)
    ring(
      pen,
      camera.show(cinch.after.balance_point(time)),
      camera.scale * 4.0 * ease_out(age),
      2.0,
      gold,
    )

    // A richer catch throws more sparks. The odd multipliers scatter them evenly.
    for spark in 0..min(10 + value / 20, 50) {
      angle = F64(spark) * 2.4
      distance = radius * (0.6 + (F64(spark) * 0.37).floor_mod(1.0)) * ease_out(age)
      tail = distance * (0.7 + 0.3 * age)
      line(pen, center + polar(tail, angle), center + polar(distance, angle), 2.0, gold)
    }
  })

  rise = progress(time, cinch.time, 1300)
  place = center - point(0.0, 20.0 + 44.0 * ease_out(rise))
  faded(pen, 3.0 - 3.0 * rise, () => label(pen, "+{dollars(value)}", place, 26, gold))
}
