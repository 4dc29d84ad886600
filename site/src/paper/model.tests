import ./samples { box, flipped, glued, peak }

fn rounded(polygon: [Point]) -> List<(F64, F64)> {
  polygon.map(point => (point.x.round_to(2), point.y.round_to(2)))
}

test "a pleat lies flat between its glue lines and its ridge" {
  model = glued([box(0, :spine, 80, 20, 50)])
  expect rounded(model.outline(2)) == [(20.0, 65.0), (20.0, 95.0), (70.0, 95.0), (70.0, 65.0)]
  expect rounded(model.outline(3)) == [(50.0, 65.0), (50.0, 95.0), (70.0, 95.0), (70.0, 65.0)]
  expect rounded(model.pieces[0].base_half.tab)
    == [(20.0, 65.0), (14.0, 69.0), (14.0, 91.0), (20.0, 95.0)]
}

test "an upright V-fold lies with its ridge at a right angle to its glue lines" {
  model = glued([peak(0, :spine, 100, 50)])
  expect rounded(model.outline(2)) == [(0.0, 100.0), (34.64, 120.0), (25.0, 56.7)]
  turned_round = glued([flipped(peak(0, :spine, 100, 50))])
  expect rounded(turned_round.outline(2)) == [(0.0, 100.0), (34.64, 80.0), (25.0, 143.3)]
}

test "a gable is cut out of the roof behind it, and leaves some of that" {
  house = Support { ..box(0, :spine, 80, 20, 50), cut: :house }.turned(:height, 30)
  model = glued([house])
  expect rounded(model.outline(2)).has((86.0, 80.0)) and rounded(model.outline(3)).has((54.0, 80.0))
}

test "each support makes three creases" {
  model = glued([box(4, :spine, 80, 20, 50)])
  hosts = model.seats().filter_map(seat => model.crease(seat)).map(it => (it.below, it.above))
  expect hosts == [(0, 1), (0, 2), (3, 1), (2, 3)]
}

test "a support is refused if it has nothing to hold on to" {
  var model = glued([box(0, :spine, 80, 20, 50)])
  expect model.glue(box(1, :spine, 14, 20, 20)) fails Misfit.off_crease(1)
  expect model.glue(box(1, :on(0, :base_foot), 16, 20, 20)) fails Misfit.off_crease(1)
  expect model.glue(box(1, :on(0, :base_foot), 15, 20, 51)) fails Misfit.off_paper(1)
  expect model.glue(peak(1, :spine, 141, 50)) fails Misfit.off_paper(1)
  expect model.glue(box(1, :spine, 100, 25, 10)) fails Misfit.tabs_overlap(1, 0)
  expect model.glue(box(1, :spine, 100, 10, 45)) fails Misfit.tabs_overlap(1, 0)

  model.glue(box(1, :on(0, :base_foot), 15, 20, 50))
  model.glue(box(2, :spine, 110, 20, 50))
  expect model.panel_count() == 8
}

test "tabs may be back to back, on the two faces of a panel" {
  var model = glued([box(0, :spine, 80, 40, 40), box(1, :on(0, :base_foot), 15, 20, 22)])
  model.glue(box(2, :on(0, :inside), 15, 22, 22))
  expect overlaps(model.pieces[1].cover_half.tab, model.pieces[2].base_half.tab)
}

test "tabs can't overlap on a piece, any more than on a page" {
  var model = glued([box(0, :spine, 80, 40, 40), box(1, :on(0, :base_foot), 15, 20, 22)])
  expect model.glue(box(2, :on(0, :base_foot), 15, 30, 24)) fails Misfit.tabs_overlap(2, 1)
  model.glue(box(2, :on(0, :base_foot), 15, 30, 28))
}

test "a tab has to be on the page, whatever the card's size" {
  (small, large) = (CardSize { width: 60, length: 80 }, CardSize { width: 150, length: 210 })
  var model = glued([box(0, :spine, 65, 60, 20)], on: small)
  expect model.glue(box(1, :spine, 15, 61, 20)) fails Misfit.off_paper(1)
  expect model.glue(box(1, :spine, 66, 10, 10)) fails Misfit.off_crease(1)
  expect rounded(glued([box(0, :spine, 195, 80, 20)], on: large).outline(cover))
    == [(0.0, 0.0), (150.0, 0.0), (150.0, 210.0), (0.0, 210.0)]
}
