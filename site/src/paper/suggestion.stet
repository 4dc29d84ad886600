// Picks the settings of a new support, from the room that there is and a forecast of each choice.
import random
import ./card_size { max_length }
import ./forecast { first_hit, is_pressed, seems_sound }
import ./goal { Opening }
import ./model { Model, panel_of }
import ./piece { Crease }
import ./pose { Pose }
import ./room { Spot, spots }
import ./support { Color, Cut, Dial, Seat, Sizes, Support, limits }

// A new support for a crease, or none if there's no room for one of its kind at any settings. If it
// can, it picks one that hides in the closed card and seems to hit nothing.
pub fn suggest(model: Model, opening: Opening, plain: Support) -> Support? {
  crease = try model.crease(plain.seat)
  sized = candidates(plain, crease).filter_map(it => stood_up(model, opening, it))
  usual = sized.first_where(it => seems_sound(with_piece(model, it), opening)) else sized.first()
  if usual is some(found) and not is_pressed(with_piece(model, found), opening) { return found }

  choices = squeezed(model, opening, spots(model, crease, plain))
  first_sound(model, opening, choices) else usual else choices.first()
}

// The largest come first, and of those the nearest to the middle of the crease.
fn candidates(plain: Support, crease: Crease) -> List<Support> {
  var found = List<Support>()
  for percent in [100, 70, 45, 25] {
    for twelfths in [6, 8, 4, 10, 2, 7, 5, 9, 3, 11, 1] {
      position = (crease.length * F64(twelfths) / 12.0).to_int_clamped(0, max_length)
      sized = resized(plain, percent).turned(:position, position)
      found.push(sized)
      if plain.cut.kind == :v_fold { found.push(Support { ..sized, is_flipped: true }) }
    }
  }

  found
}

fn resized(plain: Support, percent: Int) -> Support {
  lengths: List<Dial> = if plain.cut.kind == :pleat {
    [:width, :base_side, :cover_side]
  } else {
    [:width, :height]
  }

  var sized = plain
  for dial in lengths {
    sized = sized.turned(dial, plain.sizes.get(dial) * percent / 100)
  }

  sized
}

// These two keep an answer well within a second, on a full card. They limit only the search for a
// support that's sound, and never the search for room.
const max_squeezed = 200
const max_pulls = 10

// Supports of the least width and height, drawn from all that fit, and the same ones every time.
// The first quarter stand as a usual one would. The rest lean, sag or turn to get out of the way.
fn squeezed(model: Model, opening: Opening, free: [Spot]) -> List<Support> {
  if free.is_empty() { return [] }
  var rng = random.new(0)
  List.filled_by(max_squeezed, i => {
    spot = free[rng.below(free.size)]
    kind = spot.support.cut.kind

    // Drawing twice favors the small sides, which are the likeliest to hit nothing.
    var small = spot.support.turned(:height, limits(kind, :height).0)
    for (dial, sides) in [(Dial.base_side, spot.base_sides), (Dial.cover_side, spot.cover_sides)] {
      small = small.turned(dial, sides[min(rng.below(sides.size), rng.below(sides.size))])
    }

    if i < max_squeezed / 4 {
      return stood_up(model, opening, small) else panic("it has no room")
    }

    if kind == :pleat { small.is_flipped = rng.below(2) == 0 }
    (low, high) = limits(kind, :rise)
    small.turned(:rise, [low, high, low + rng.below(high - low + 1)][rng.below(3)])
  })
}

// A pleat is given its trim on whichever half is more upright, and some slack if its crease would
// pull it flat. This is none if the support can't be glued.
fn stood_up(model: Model, opening: Opening, support: Support) -> Support? {
  var glued = copy model
  glued.glue(support) catch _ { return none }
  if support.cut.kind != :pleat { return support }
  pose = Pose(glued, F64(opening.degrees))
  newest = glued.pieces.size - 1
  if pose.angle_under(glued, glued.pieces[newest]).degrees() > 150.0 {
    return support.turned(:rise, 18)
  }

  base_tilt = pose.frames[panel_of(newest, :base)].normal().z.abs()
  cover_tilt = pose.frames[panel_of(newest, :cover)].normal().z.abs()
  Support { ..support, is_flipped: cover_tilt < base_tilt }
}

fn with_piece(model: Model, support: Support) -> Model {
  var glued = model
  glued.glue(support) catch _ { panic("a suggestion can't be glued") }
  glued
}

fn first_sound(model: Model, opening: Opening, choices: [Support]) -> Support? {
  var pulls = 0
  for choice in choices {
    tried = with_piece(model, choice)
    if not seems_sound(tried, opening) { continue }
    if first_hit(tried, opening) is none { return choice }
    pulls += 1
    if pulls == max_pulls { break }
  }

  none
}

// A full-sized support, for `suggest` to shrink and place.
pub fn plain_support(id: support.Id, seat: Seat, cut: Cut) -> Support {
  colors: List<Color> = [:sand, :lilac, :sky, :gold, :slate]
  sizes = match cut.kind {
    :pleat => Sizes {
      position: 0,
      base_side: 24,
      cover_side: 24,
      width: 44,
      height: if cut == :house { 14 } else { 5 },
    }
    :v_fold => Sizes { position: 0, base_side: 62, cover_side: 62, width: 50, height: 50 }
  }

  Support {
    id,
    seat,
    cut,
    color: if cut == :fir { :moss } else { colors[id % colors.size] },
    sizes,
  }
}
