// Finds a place on the screen for each piece's tag.
import ../rules/flight { Flight }
import ../rules/forecast { Chance }
import ./areas { Area }
import ./camera { Camera }
import ./shapes { Point, point }

// A piece gets its tag this long before it enters the net.
pub const notice = 3200
pub const tag_size = point(94.0, 21.0)

pub data Tag { chance: Chance, area: Area }

pub fn place_tags(camera: Camera, flight: Flight, chances: [Chance]) -> List<Tag> {
  var tags = List<Tag>(), places = List<Point>()
  for index, chance in chances {
    // A piece that the net will pass twice is tagged for the first pass.
    if chances[..index].any(earlier => earlier.piece.id == chance.piece.id) { continue }

    radius = camera.pixels(chance.piece.kind.radius)
    tag = clear_of(
      places,
      camera.show(chance.piece.position(flight.time)) - point(0.0, radius + 16.0),
    )
    places.push(tag)
    if flight.time > chance.from - notice {
      tags.push(Tag {
        chance,
        area: Area.around(tag.x.round() - 47.0, tag.y.round() - 10.0, 94.0, 21.0),
      })
    }
  }

  tags
}

// Lifts a tag until it covers none of the others.
fn clear_of(others: [Point], wanted: Point) -> Point {
  var place = wanted
  for other in others.sorted_by(tag => -tag.y) {
    gap = place - other
    if gap.x.abs() < tag_size.x and gap.y.abs() < tag_size.y { place.y = other.y - tag_size.y }
  }

  place
}
