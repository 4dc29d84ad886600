import ./card_size { standard }
import ./samples { box }

test "a dial stops where a tab would leave the paper" {
  step = box(0, :spine, 80, 20, 50)
  design = Design.of([step, box(1, :on(0, :base_foot), 15, 20, 30)])
  lowered = turn(design, standard, step, :cover_side, 10)
  expect lowered.design.find(0)?.sizes.cover_side == 30
  expect lowered.stopped_by == Misfit.off_paper(1)
  expect turn(design, standard, step, :cover_side, 31).stopped_by is none
}

test "a piece stops against its neighbor's tab, but can be moved right past it" {
  moved = box(1, :spine, 20, 20, 20)
  design = Design.of([box(0, :spine, 80, 20, 20), moved])
  expect turn(design, standard, moved, :position, 90).design.find(1)?.sizes.position == 50
  expect turn(design, standard, moved, :position, 120).design.find(1)?.sizes.position == 120
}

test "a piece goes as far as the end of the spine, however long that is" {
  (step, length) = (box(0, :spine, 40, 20, 20), each(80, 160, 210))
  moved = turn(Design.of([step]), CardSize { width: 110, length }, step, :position, 210)
  expect moved.design.find(0)?.sizes.position == length - 15
}
