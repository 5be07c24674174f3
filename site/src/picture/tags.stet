// Finds a place on the screen for each piece's tag. A tag travels with its piece, and keeps its
// place for as long as it can. When it has to move, it looks ahead for one that will stay clear.
import math { tau }
import ../rules/forecast { Chance }
import ../rules/vector { Vector }
import ./areas { Area, Circle, Clearing }
import ./outlook { Outlook, Track, moment_length, moments }

const half_width = 47
const half_height = 11

// However near a place is, it comes after any that a tag can keep for this many moments.
const shortest_stay = 8

// Other places are compared by their distance from the piece. This many pixels are added for each
// moment of the outlook that a place wouldn't stay plain for, and more for a muddle that's soon.
const cost_of_a_moment = 3
const cost_of_a_muddle = 250

// A tag that could stay where it is only moves for a place that's this much better.
const cost_of_a_move = 70

// A new place needs this many pixels to spare, so that a near miss doesn't drive the tag out again.
const spare = 2

// A tag's middle has been at `offset` from its anchor `since` a time, with a `gap` between the two.
pub data Place { offset: Vector, gap: Int, since: Int }
pub data Tag { chance: Chance, anchor: Circle, place: Place }

pub fn Tag.area(self) -> Area { area_at(@anchor, @place.offset) }

fn area_at(anchor: Circle, offset: Vector) -> Area {
  (x, y) = (anchor.x + offset.x, anchor.y + offset.y)
  Area {
    left: x - half_width,
    top: y - half_height,
    right: x + half_width,
    bottom: y + half_height,
  }
}

// A line joins the anchor to the nearest point along the middle of the tag.
pub fn line_end(anchor: Circle, offset: Vector) -> Vector {
  straight = half_width - half_height
  Vector { x: anchor.x + offset.x - offset.x.clamp(-straight, straight), y: anchor.y + offset.y }
}

// `last` has the tags of the frame before.
pub fn place_tags(outlook: Outlook, clearing: Clearing, last: [Tag]) -> List<Tag> {
  claim every tag in result { clearing.shows(tag.area()) }
  claim every later in 0..result.size {
    every earlier in 0..later { not result[earlier].area().overlaps(result[later].area()) }
  }

  // If any go without, they're the latest.
  claim result.size <= outlook.tracks.size
  claim every index in 0..result.size { result[index].chance == outlook.tracks[index].chance }

  last_places = outlook.tracks.map(track => {
    last.first_where(tag => tag.chance.piece == track.chance.piece).map(tag => tag.place)
  })

  var tags = List<Tag>()
  for index, track in outlook.tracks {
    search = Search { outlook, clearing, index, track, sooner: tags, last_places }
    place = search.choose() else break
    tags.push(Tag { chance: track.chance, anchor: track.anchors[0], place })
  }

  tags
}

// Rings of places round a piece, nearest first. Each starts above it, so that place wins a tie.
fn places_round(radius: Int, time: Int) -> List<Place> {
  var places = List<Place>()
  for ring in 0..20 {
    gap = 8 + 8 * ring + ring * ring
    for step in 0..24 {
      middle = Vector.polar(radius + gap + half_height, F64(step - 6) / 24.0 * tau)

      // To one side of the piece, it's the tag's round end that faces it.
      shift = Vector { x: middle.x.clamp(-1, 1) * (half_width - half_height) }
      places.push(Place { offset: middle.plus(shift), gap, since: time })
    }
  }

  places
}

// How poor a place is, with what matters most first. The `shortfall` is the number of moments by
// which it would miss the shortest stay.
data Rank { is_on_rig: Bool, shortfall: Int, cost: Int }
Rank is Ordered

const worst_rank = Rank { is_on_rig: true, shortfall: shortest_stay, cost: Int.max_value() }

// What a place's rank would be if nothing counted against it but its distance.
fn Place.rank_at_best(self) -> Rank { Rank { is_on_rig: false, shortfall: 0, cost: @gap } }

// The search for the place of one `track`, which is at `index` in the outlook.
data Search {
  outlook: read Outlook,
  clearing: read Clearing,
  index: Int,
  track: read Track,
  // The tags that the tracks before it have been given in this frame.
  sooner: [Tag],
  // Each track's place in the last frame, if it had one.
  last_places: [Place?],
}

// Where another track's tag is. A later one is expected to stay where it was.
fn Search.place_of(self, index: Int) -> read Place? {
  if index < @index { @sooner[index].place } else { @last_places[index] }
}

fn Search.choose(self) -> Place? {
  claim if result is some(place) { @is_free(place.offset) }

  kept = @last_places[@index] else return @best_place()
  if not @is_free(kept.offset) { return @best_place() }
  if @is_on_rig(kept.offset) {
    best = @best_place() else return kept
    return if @is_on_rig(best.offset) { kept } else { best }
  }

  // Anything else is no reason to move twice in a row. It's for a later tag to get out of a muddle.
  if @outlook.time - kept.since < shortest_stay * moment_length { return kept }
  if kept.gap < cost_of_a_move and @is_plain(kept.offset, among: :sooner_tags) { return kept }

  best = @best_place() else return kept
  rank = @rank(best)
  is_better =
    not rank.is_on_rig and rank.shortfall == 0 and rank.cost + cost_of_a_move < @rank(kept).cost
  if is_better { best } else { kept }
}

fn Search.best_place(self) -> Place? {
  claim if result is some(place) { @is_free(place.offset) }

  var best: Place? = none, lowest = worst_rank
  for place in places_round(@track.anchors[0].radius, @outlook.time) {
    // The places only get further off, so if this one can't win, none of the rest can.
    if lowest <= place.rank_at_best() { break }
    if not @is_free(place.offset) { continue }
    rank = @rank(place)
    if rank < lowest {
      best = place
      lowest = rank
    }
  }

  best
}

fn Search.rank(self, place: Place) -> Rank {
  stay = @stay(place.offset)
  plain = @plain_for(place.offset, stay)
  var cost = place.gap + (moments - plain) * cost_of_a_moment
  if plain < min(stay, shortest_stay) { cost += cost_of_a_muddle }
  Rank { is_on_rig: @is_on_rig(place.offset), shortfall: max(shortest_stay - stay, 0), cost }
}

fn Search.is_free(self, offset: Vector) -> Bool {
  area = area_at(@track.anchors[0], offset)
  @clearing.shows(area) and not @sooner.any(tag => tag.area().overlaps(area))
}

// This and `is_plain` ask about now, with no pixels to spare, unless they're told otherwise.
fn Search.is_on_rig(self, offset: Vector, moment: Int = 0, margin: Int = 0) -> Bool {
  area = area_at(@track.anchors[moment], offset).grown(margin)
  (craft, net) = @outlook.rig[moment]
  craft.overlaps(area) or net.overlaps(area)
}

// How many moments a tag could keep a place for. One that outlasts it counts as lasting them all.
fn Search.stay(self, offset: Vector) -> Int {
  for moment, anchor in @track.anchors {
    area = area_at(anchor, offset).grown(spare)
    if not @clearing.shows(area) or @is_on_rig(offset, moment: moment, margin: spare) {
      return moment
    }

    for index, track in @outlook.tracks {
      if index == @index or moment >= track.anchors.size { continue }
      place = @place_of(index) else continue
      if area.overlaps(area_at(track.anchors[moment], place.offset).grown(spare)) { return moment }
    }
  }

  moments
}

// For how many moments of its stay it would be plain whose tag it is.
fn Search.plain_for(self, offset: Vector, stay: Int) -> Int {
  for moment in 0..min(stay, @track.anchors.size) {
    if not @is_plain(offset, among: :all_tags, moment: moment, margin: spare) { return moment }
  }

  stay
}

type Neighbors = sooner_tags | all_tags

// Whether it's plain whose tag this is. It mustn't cover a tagged piece, or the line of a tag that
// it's `among`. Its own line mustn't run through another tagged piece, or behind those tags.
fn Search.is_plain(
  self,
  offset: Vector,
  among: Neighbors,
  moment: Int = 0,
  margin: Int = 0,
) -> Bool {
  anchor = @track.anchors[moment]
  area = area_at(anchor, offset).grown(margin)
  (start, end) = (anchor.center(), line_end(anchor, offset))
  for index, track in @outlook.tracks {
    other = track.anchors.get(moment) else continue
    if other.overlaps(area) { return false }
    if index == @index { continue }

    // When two pieces lie on top of each other, no line could miss one of them.
    middle = other.bounds().grown(margin - other.radius / 3)
    if middle.gap_squared(anchor.x, anchor.y) > 0 and middle.is_crossed(start, end) { return false }

    if among == :sooner_tags and index > @index { continue }
    place = @place_of(index) else continue
    if area_at(other, place.offset).grown(margin).is_crossed(start, end) { return false }
    if area.is_crossed(other.center(), line_end(other, place.offset)) { return false }
  }

  true
}
