import ./card_size { CardSize }
import ./samples { random_model }

fn can_glue(model: Model, support: Support) -> Bool {
  var tried = copy model
  tried.glue(support) catch _ { return false }
  true
}

test "the spots take in every piece that can be glued, and none that can't" (
  seed: u32,
  on: CardSize,
) {
  set_time_limit(120s)
  var model = Model(on)
  for piece in random_model(seed, 4, on: on).pieces {
    known = piece.support
    free = spots(model, model.crease(known.seat) else panic("it has no crease"), known)
    expect free.any(it => {
      it.support.sizes.position == known.sizes.position
        and (known.cut.kind == :pleat or it.support.is_flipped == known.is_flipped)
        and it.base_sides.has(known.sizes.base_side)
        and it.cover_sides.has(known.sizes.cover_side)
    })

    for it in free {
      base = it.base_sides[Int(seed) % it.base_sides.size]
      cover = it.cover_sides[Int(seed / 100) % it.cover_sides.size]
      expect can_glue(model, it.support.turned(:base_side, base).turned(:cover_side, cover))
    }

    model.glue(known)
  }
}
