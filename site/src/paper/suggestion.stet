// Picks the settings of a new support, from the room that there is and a forecast of each choice.
import random
import ./card_size { max_length }
import ./forecast { first_hit, is_pressed, seems_sound }
import ./goal { Opening }
import ./model { Model }
import ./panels { panel_of }
import ./piece { Crease }
import ./pose { Pose }
import ./room { Spot, spots }
import ./support { Color, Cut, Dial, Seat, Sizes, Support, limits }

// A new support for a crease, or none if there's no room for one of its kind at any settings. A
// support is sound if it hides in the closed card and seems to hit nothing.
pub fn suggest(model: Model, opening: Opening, plain: Support) -> Support? {
  crease = try model.crease(plain.seat)

  // The first choice is a usual size, unless that would meet a panel face to face.
  usual = best_usual(model, opening, usual_sizes(plain, crease))
  if usual is some(found) and not is_pressed(with_piece(model, found), opening) { return found }

  // The second is a squeezed one that's sound.
  small = squeezed(model, opening, spots(model, crease, plain))
  if first_sound(model, opening, small) is some(found) { return found }

  // The third is the usual size after all, and the last is anything that can be glued.
  if usual is some(found) { return found }
  small.first()
}

// The largest come first, and of those the nearest to the middle of the crease.
fn usual_sizes(plain: Support, crease: Crease) -> List<Support> {
  var found = List<Support>()
  for percent in [100, 70, 45, 25] {
    for twelfths in [6, 8, 4, 10, 2, 7, 5, 9, 3, 11, 1] {
      position = (crease.length * F64(twelfths) / 12.0).to_int_clamped(0, max_length)
      sized = resized(plain, percent).turned(:position, position)
      found.push(sized)
      if plain.cut.kind == :v_fold { found.push(Support { ..sized, is_flipped: true }) }
    }
  }

  found
}

fn resized(plain: Support, percent: Int) -> Support {
  lengths: List<Dial> = if plain.cut.kind == :pleat {
    [:width, :base_side, :cover_side]
  } else {
    [:width, :height]
  }

  var sized = plain
  for dial in lengths {
    sized = sized.turned(dial, plain.sizes.get(dial) * percent / 100)
  }

  sized
}

// The first that's sound once it's stood up, or else the first that can be glued.
fn best_usual(model: Model, opening: Opening, choices: [Support]) -> Support? {
  var first_glued: Support? = none
  for choice in choices {
    standing = stood_up(try_piece(model, choice) else continue, opening)
    if seems_sound(with_piece(model, standing), opening) { return standing }
    if first_glued is none { first_glued = standing }
  }

  first_glued
}

// These two keep an answer well within a second, on a full card. They limit only the search for a
// support that's sound, and never the search for room.
const max_squeezed = 200
const max_pulls = 10

// Supports of the least width and height, drawn from all that fit, and the same ones every time.
// The first quarter stand as a usual one would, and the rest are askew.
fn squeezed(model: Model, opening: Opening, free: [Spot]) -> List<Support> {
  if free.is_empty() { return [] }
  var rng = random.new(0), drawn = List<Support>()
  while drawn.size < max_squeezed / 4 {
    drawn.push(stood_up(with_piece(model, draw_small(free, edit rng)), opening))
  }

  while drawn.size < max_squeezed {
    small = draw_small(free, edit rng)
    drawn.push(draw_askew(small, edit rng))
  }

  drawn
}

// A support of the least width and height, on any of the spots.
fn draw_small(free: [Spot], edit rng: random.Rng) -> Support {
  spot = free[rng.below(free.size)]
  var small = spot.support.turned(:height, limits(spot.support.cut.kind, :height).0)

  // Drawing twice favors the small sides, which are the likeliest to hit nothing.
  for (dial, sides) in [(Dial.base_side, spot.base_sides), (Dial.cover_side, spot.cover_sides)] {
    small = small.turned(dial, sides[min(rng.below(sides.size), rng.below(sides.size))])
  }

  small
}

// The support, made to lean, sag or turn so that it may get out of the way. Its tabs don't move.
fn draw_askew(support: Support, edit rng: random.Rng) -> Support {
  kind = support.cut.kind
  is_flipped = if kind == :pleat { rng.below(2) == 0 } else { support.is_flipped }
  (low, high) = limits(kind, :rise)
  rise = [low, high, low + rng.below(high - low + 1)][rng.below(3)]
  Support { ..support, is_flipped }.turned(:rise, rise)
}

fn first_sound(model: Model, opening: Opening, choices: [Support]) -> Support? {
  var pulls = 0
  for choice in choices {
    tried = with_piece(model, choice)
    if not seems_sound(tried, opening) { continue }
    if first_hit(tried, opening) is none { return choice }
    pulls += 1
    if pulls == max_pulls { break }
  }

  none
}

// A crease that opens wider than this many degrees pulls a taut pleat nearly flat.
const nearly_flat = 150.0

// This many millimeters of slack make a tent of a pleat on such a crease.
const tent_slack = 18

// The model's newest support, restyled to stand up well in the open card. A pleat gets some slack
// if its crease would pull it flat, and otherwise has its trim on whichever half is more upright.
fn stood_up(model: Model, opening: Opening) -> Support {
  newest = model.pieces.size - 1
  support = model.pieces[newest].support
  if support.cut.kind != :pleat { return support }

  pose = Pose(model, F64(opening.degrees))
  if pose.angle_under(model, model.pieces[newest]).degrees() > nearly_flat {
    return support.turned(:rise, tent_slack)
  }

  base_tilt = pose.frames[panel_of(newest, :base)].normal().z.abs()
  cover_tilt = pose.frames[panel_of(newest, :cover)].normal().z.abs()
  Support { ..support, is_flipped: cover_tilt < base_tilt }
}

// The model with one more support, or none if that can't be glued.
fn try_piece(model: Model, support: Support) -> Model? {
  var glued = model
  glued.glue(support) catch _ { return none }
  glued
}

fn with_piece(model: Model, support: Support) -> Model {
  try_piece(model, support) else panic("a suggestion can't be glued")
}

// A full-sized support, for `suggest` to shrink and place.
pub fn plain_support(id: support.Id, seat: Seat, cut: Cut) -> Support {
  colors: List<Color> = [:sand, :lilac, :sky, :gold, :slate]
  sizes = match cut.kind {
    :pleat => Sizes {
      position: 0,
      base_side: 24,
      cover_side: 24,
      width: 44,
      height: if cut == :house { 14 } else { 5 },
    }
    :v_fold => Sizes { position: 0, base_side: 62, cover_side: 62, width: 50, height: 50 }
  }

  Support {
    id,
    seat,
    cut,
    color: if cut == :fir { :moss } else { colors[id % colors.size] },
    sizes,
  }
}
