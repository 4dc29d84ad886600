// Changes to a design that keep every tab on paper.
import ./card_size { CardSize, max_length }
import ./design { Design }
import ./goal { Opening, overhangs }
import ./model { Misfit, Model, panel_of }
import ./piece { Crease }
import ./pose { Pose }
import ./support { Color, Cut, Dial, Seat, Sizes, Support }
import ./sweep { crossings_at }
import ./trial { degrees, last_step }

// Why a design can't be glued, or none if it can.
pub fn misfit(design: Design, size: CardSize) -> Misfit? {
  _ = Model.of(design, size) catch why { return why }
  none
}

// How far a dial went, and what stopped it if that was short of where it was sent.
pub data Turn { design: Design, stopped_by: Misfit? }

// Turns a dial to `value`, or else to the nearest value on the way there at which everything fits.
pub fn turn(design: Design, size: CardSize, support: Support, dial: Dial, value: Int) -> Turn {
  claim result.design == design or misfit(result.design, size) is none

  // No piece is lost, and no other piece or other dial is changed.
  claim result.design.supports.size == design.supports.size
  claim every i, was in design.supports {
    now = result.design.supports[i]
    now == was
      or (was.id == support.id and now.id == was.id and every other: Dial {
        other == dial or now.sizes.get(other) == support.sizes.get(other)
      })
  }

  from = support.sizes.get(dial)
  to = support.turned(dial, value).sizes.get(dial)
  var stopped_by: Misfit? = none
  for short in 0..(to - from).abs() {
    var changed = design
    changed.replace(support.turned(dial, if to > from { to - short } else { to + short }))
    why = misfit(changed, size) else return Turn { design: changed, stopped_by }
    stopped_by = why
  }

  Turn { design, stopped_by }
}

// A new support for a crease, or none if there's no room for one. If it can, it picks one that
// hides in the closed card and seems to hit nothing.
pub fn suggest(model: Model, opening: Opening, plain: Support) -> Support? {
  crease = try model.crease(plain.seat)
  var fallback: Support? = none
  for candidate in candidates(plain, crease) {
    var tried = model
    tried.glue(candidate) catch _ { continue }
    posed = stood_up(candidate, tried, opening)
    tried = model
    tried.glue(posed) catch _ { continue }
    if is_newest_sound(tried, opening) { return posed }
    if fallback is none { fallback = posed }
  }

  fallback
}

// The largest come first, and of those the nearest to the middle of the crease.
fn candidates(plain: Support, crease: Crease) -> List<Support> {
  var found = List<Support>()
  for percent in [100, 70, 45, 25] {
    for twelfths in [6, 8, 4, 10, 2, 7, 5, 9, 3, 11, 1] {
      position = (crease.length * F64(twelfths) / 12.0).to_int_clamped(0, max_length)
      sized = resized(plain, percent).turned(:position, position)
      found.push(sized)
      if plain.cut.kind == :v_fold { found.push(Support { ..sized, is_flipped: true }) }
    }
  }

  found
}

fn resized(plain: Support, percent: Int) -> Support {
  lengths: List<Dial> = if plain.cut.kind == :pleat {
    [:width, :base_side, :cover_side]
  } else {
    [:width, :height]
  }

  var sized = plain
  for dial in lengths {
    sized = sized.turned(dial, plain.sizes.get(dial) * percent / 100)
  }

  sized
}

// A pleat is given its trim on whichever half is more upright, and some slack if its crease would
// pull it flat. It is the newest piece of `glued`.
fn stood_up(support: Support, glued: Model, opening: Opening) -> Support {
  if support.cut.kind != :pleat { return support }
  pose = Pose(glued, F64(opening.degrees))
  newest = glued.pieces.size - 1
  if pose.angle_under(glued, glued.pieces[newest]).degrees() > 150.0 {
    return support.turned(:rise, 18)
  }

  base_tilt = pose.frames[panel_of(newest, :base)].normal().z.abs()
  cover_tilt = pose.frames[panel_of(newest, :cover)].normal().z.abs()
  Support { ..support, is_flipped: cover_tilt < base_tilt }
}

// This only samples the motion, since a pull will check all of it.
fn is_newest_sound(model: Model, opening: Opening) -> Bool {
  first = panel_of(model.pieces.size - 1, :base)
  last = last_step(opening)
  overhangs(model).all(panel => panel < first)
    and [1, last / 4, last / 2, last * 3 / 4, last].all(step => {
      crossings_at(model, degrees(step)).all(crossing => crossing.second < first)
    })
}

// A full-sized support, for `suggest` to shrink and place.
pub fn plain_support(id: support.Id, seat: Seat, cut: Cut) -> Support {
  colors: List<Color> = [:sand, :lilac, :sky, :gold, :slate]
  sizes = match cut.kind {
    :pleat => Sizes {
      position: 0,
      base_side: 24,
      cover_side: 24,
      width: 44,
      height: if cut == :house { 14 } else { 5 },
    }
    :v_fold => Sizes { position: 0, base_side: 62, cover_side: 62, width: 50, height: 50 }
  }

  Support {
    id,
    seat,
    cut,
    color: if cut == :fir { :moss } else { colors[id % colors.size] },
    sizes,
  }
}
