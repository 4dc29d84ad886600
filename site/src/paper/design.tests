import json
import ./support { Sizes }

fn block(id: Id, seat: Seat) -> Support {
  sizes = Sizes { position: 80, base_side: 20, cover_side: 20, width: 30, height: 5 }
  Support { id, seat, cut: :block, sizes }
}

fn ids(design: Design) -> List<Int> { design.supports.map(each => Int(each.id)) }

test "a support needs its crease, and a letter of its own" {
  var design = Design()
  expect not design.add(block(1, :on(0, :base_foot)))
  expect design.add(block(0, :spine))
  expect not design.add(block(0, :spine))
  expect design.add(block(1, :on(0, :base_foot)))
  expect ids(design) == [0, 1]
}

test "peeling off a support takes all that stands on it, and frees their letters" {
  design = Design.of([
    block(0, :spine),
    block(1, :on(0, :base_foot)),
    block(2, :on(0, :cover_foot)),
    block(3, :on(1, :inside)),
  ])
  expect ids(design.without(1)) == [0, 2]
  expect design.without(1).free_id() == 1
  expect ids(design.without(0)) == []
}

test "a full card has no free letter" {
  expect Design.of(List.filled_by(max_supports, id => block(id, :spine))).free_id() is none
}

test "a dial stops at its limits" {
  expect block(0, :spine).turned(:width, 999).sizes.width == 150
  expect block(0, :spine).turned(:base_side, -5).sizes.base_side == 8
}

test "saved text is refused if it breaks a rule" {
  design = Design.of([block(0, :spine), block(1, :on(0, :inside))])
  saved = json.encode(design)
  expect json.try_decode<Design>(saved) == design
  expect json.try_decode<Design>(saved.replace(`"id":0`, `"id":5`)) is none
  expect json.try_decode<Design>(saved.replace(`"width":30`, `"width":0`)) is none
}
