// Finds a place on the screen for each piece's tag. A tag travels with its piece, and keeps its
// place for as long as it can. When it has to move, it looks ahead for one that will stay clear.
import math { tau }
import ../rules/forecast { Chance }
import ../rules/vector { Vector }
import ./areas { Area, Circle, Clearing }
import ./outlook { Outlook, Track, moment_length, moments }

const half_width = 47
const half_height = 11

// However near a place is, it comes after any that a tag can keep for this many moments.
const shortest_stay = 8

// Other places are compared by their distance from the piece. This many pixels are added for each
// moment of the outlook that a place wouldn't stay plain for, and more for a muddle that's soon.
const cost_of_a_moment = 3
const cost_of_a_muddle = 250

// A tag that could stay where it is only moves for a place that's this much better.
const cost_of_a_move = 70

// A new place needs this many pixels to spare, so that a near miss doesn't drive the tag out again.
const spare = 2

// A tag's middle has been at `offset` from its anchor `since` a time, with a `gap` between the two.
pub data Place { offset: Vector, gap: Int, since: Int }
pub data Tag { chance: Chance, anchor: Circle, place: Place }

pub fn Tag.area(self) -> Area { area_at(@anchor, @place.offset) }

fn area_at(anchor: Circle, offset: Vector) -> Area {
  (x, y) = (anchor.x + offset.x, anchor.y + offset.y)
  Area {
    left: x - half_width,
    top: y - half_height,
    right: x + half_width,
    bottom: y + half_height,
  }
}

// A line joins the anchor to the nearest point along the middle of the tag.
pub fn line_end(anchor: Circle, offset: Vector) -> Vector {
  straight = half_width - half_height
  Vector { x: anchor.x + offset.x - offset.x.clamp(-straight, straight), y: anchor.y + offset.y }
}

// `last` has the tags of the frame before.
pub fn place_tags(outlook: Outlook, clearing: Clearing, last: [Tag]) -> List<Tag> {
  claim every tag in result { clearing.shows(tag.area()) }
  claim every later in 0..result.size {
    every earlier in 0..later { not result[earlier].area().overlaps(result[later].area()) }
  }

  // If any go without, they're the latest.
  claim result.size <= outlook.tracks.size
  claim every index in 0..result.size { result[index].chance == outlook.tracks[index].chance }

  var places = outlook.tracks.map(track => {
    last.first_where(tag => tag.chance.piece == track.chance.piece).map(tag => tag.place)
  })

  var tags = List<Tag>()
  for index, track in outlook.tracks {
    place = Search { outlook, clearing, places, sooner: tags, track }.choose() else break
    places[index] = place
    tags.push(Tag { chance: track.chance, anchor: track.anchors[0], place })
  }

  tags
}

// Rings of places round a piece, nearest first. Each starts above it, so that place wins a tie.
fn places_round(radius: Int, time: Int) -> List<Place> {
  var places = List<Place>()
  for ring in 0..20 {
    gap = 8 + 8 * ring + ring * ring
    for step in 0..24 {
      middle = Vector.polar(radius + gap + half_height, F64(step - 6) / 24.0 * tau)

      // To one side of the piece, it's the tag's round end that faces it.
      shift = Vector { x: middle.x.clamp(-1, 1) * (half_width - half_height) }
      places.push(Place { offset: middle.plus(shift), gap, since: time })
    }
  }

  places
}

// The search for one track's place, after the `sooner` tags have been given theirs. `places` has
// those, and then the ones that the other tracks had in the last frame.
data Search {
  outlook: read Outlook,
  clearing: read Clearing,
  places: [Place?],
  sooner: [Tag],
  track: read Track,
}

fn Search.choose(self) -> Place? {
  claim if result is some(place) { @is_free(place.offset) }

  kept = @places[@sooner.size] else return @best_place()
  if not @is_free(kept.offset) { return @best_place() }
  if not @is_off_rig(kept.offset, 0, 0) {
    best = @best_place() else return kept
    return if @is_off_rig(best.offset, 0, 0) { best } else { kept }
  }

  // Anything else is no reason to move twice in a row. It's for a later tag to get out of a muddle.
  if @outlook.time - kept.since < shortest_stay * moment_length { return kept }
  if kept.gap < cost_of_a_move and @is_plain(kept.offset, 0, 0, @places[..@sooner.size]) {
    return kept
  }

  best = @best_place() else return kept
  (is_on_rig, shortfall, cost) = @rank(best)
  is_better = not is_on_rig and shortfall == 0 and cost + cost_of_a_move < @rank(kept).2
  if is_better { best } else { kept }
}

fn Search.best_place(self) -> Place? {
  claim if result is some(place) { @is_free(place.offset) }

  var best: Place? = none, lowest = (true, shortest_stay, Int.max_value())
  for place in places_round(@track.anchors[0].radius, @outlook.time) {
    if lowest <= (false, 0, place.gap) { break }
    if not @is_free(place.offset) { continue }
    rank = @rank(place)
    if rank < lowest {
      best = place
      lowest = rank
    }
  }

  best
}

// Whether a place is on the rig, how far it falls short of the shortest stay, and its cost.
fn Search.rank(self, place: Place) -> (Bool, Int, Int) {
  stay = @stay(place.offset)
  plain = @plain_for(place.offset, stay)
  var cost = place.gap + (moments - plain) * cost_of_a_moment
  if plain < min(stay, shortest_stay) { cost += cost_of_a_muddle }
  (not @is_off_rig(place.offset, 0, 0), max(shortest_stay - stay, 0), cost)
}

fn Search.is_free(self, offset: Vector) -> Bool {
  area = area_at(@track.anchors[0], offset)
  @clearing.shows(area) and not @sooner.any(tag => tag.area().overlaps(area))
}

fn Search.is_off_rig(self, offset: Vector, moment: Int, margin: Int) -> Bool {
  area = area_at(@track.anchors[moment], offset).grown(margin)
  (craft, net) = @outlook.rig[moment]
  not craft.overlaps(area) and not net.overlaps(area)
}

// How many moments a tag could keep a place for. One that outlasts it counts as lasting them all.
fn Search.stay(self, offset: Vector) -> Int {
  for moment, anchor in @track.anchors {
    area = area_at(anchor, offset).grown(spare)
    if not @clearing.shows(area) or not @is_off_rig(offset, moment, spare) { return moment }
    for index, track in @outlook.tracks {
      if index == @sooner.size or moment >= track.anchors.size { continue }
      place = @places[index] else continue
      if area.overlaps(area_at(track.anchors[moment], place.offset).grown(spare)) { return moment }
    }
  }

  moments
}

// For how many moments of its stay it would be plain whose tag it is.
fn Search.plain_for(self, offset: Vector, stay: Int) -> Int {
  for moment in 0..min(stay, @track.anchors.size) {
    if not @is_plain(offset, moment, spare, @places) { return moment }
  }

  stay
}

// Whether it's plain whose tag this is. It mustn't cover a tagged piece, or the line of one of the
// tags at `places`. Its own line mustn't run through another tagged piece, or behind those tags.
fn Search.is_plain(self, offset: Vector, moment: Int, margin: Int, places: [Place?]) -> Bool {
  anchor = @track.anchors[moment]
  (area, end) = (area_at(anchor, offset).grown(margin), line_end(anchor, offset))
  for index, track in @outlook.tracks {
    other = track.anchors.get(moment) else continue
    if other.overlaps(area) { return false }
    if index == @sooner.size { continue }

    // When two pieces lie on top of each other, no line could miss one of them.
    middle = other.bounds().grown(margin - other.radius / 3)
    if middle.gap_squared(anchor.x, anchor.y) > 0 and middle.is_crossed(anchor.center(), end) {
      return false
    }

    if index < places.size and places[index] is some(place) {
      if area_at(other, place.offset).grown(margin).is_crossed(anchor.center(), end) {
        return false
      }

      if area.is_crossed(other.center(), line_end(other, place.offset)) { return false }
    }
  }

  true
}
