import json
import ./samples { box }

fn ids(design: Design) -> List<Int> { design.supports.map(each => Int(each.id)) }

test "a support needs its crease, and a letter of its own" {
  var design = Design()
  expect not design.add(box(1, :on(0, :base_foot), 80, 20, 20))
  expect design.add(box(0, :spine, 80, 20, 20))
  expect not design.add(box(0, :spine, 80, 20, 20))
  expect design.add(box(1, :on(0, :base_foot), 80, 20, 20))
  expect ids(design) == [0, 1]
}

test "peeling off a support takes all that stands on it, and frees their letters" {
  design = Design.of([
    box(0, :spine, 80, 20, 20),
    box(1, :on(0, :base_foot), 80, 20, 20),
    box(2, :on(0, :cover_foot), 80, 20, 20),
    box(3, :on(1, :inside), 80, 20, 20),
  ])
  expect ids(design.without(1)) == [0, 2]
  expect design.without(1).free_id() == 1
  expect ids(design.without(0)) == []
}

test "a full card has no free letter" {
  expect Design.of(List.filled_by(max_supports, id => box(id, :spine, 80, 20, 20))).free_id()
    is none
}

test "a dial stops at its limits" {
  expect box(0, :spine, 80, 20, 20).turned(:width, 999).sizes.width == 150
  expect box(0, :spine, 80, 20, 20).turned(:base_side, -5).sizes.base_side == 8
}

test "saved text is refused if it breaks a rule" {
  design = Design.of([box(0, :spine, 80, 20, 20), box(1, :on(0, :inside), 80, 20, 20)])
  saved = json.encode(design)
  expect json.try_decode<Design>(saved) == design
  expect json.try_decode<Design>(saved.replace(`"id":0`, `"id":5`)) is none
  expect json.try_decode<Design>(saved.replace(`"width":30`, `"width":0`)) is none
}
