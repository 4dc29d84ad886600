import vectors { vec2 }
import ./card_size { CardSize }
import ./flat { Point, covers, middle, overlaps, rectangle, signed_area }
import ./goal { Goal }
import ./layout { heading_height, sheet_height, sheet_width }
import ./numbering { Label, Numbering }
import ./samples { box, glued, peak, random_model }
import ./support { Support }

fn length(segments: [Segment]) -> F64 { segments.sum(it => (it.to - it.from).length()).round_to(3) }

test "only a success has a pattern" {
  goal = Goal { opening: :upright }
  expect Pattern.of(Trial(glued([box(0, :spine, 80, 60, 50)]), goal)) is not none
  expect Pattern.of(Trial(glued([box(0, :spine, 80, 60, 51)]), goal)) is none
}

test "a step is printed at full size, with its places measured from the spine" {
  pattern = draft(glued([box(0, :spine, 80, 20, 50)]))
  expect pattern.sheet_count() == 2

  // The spine is at y = 128, and starts at x = 15. The base is below it.
  expect pattern.places[0].outline
    == [vec2(80.0, 148.0), vec2(84.0, 142.0), vec2(106.0, 142.0), vec2(110.0, 148.0)]
  expect pattern.places[1].outline
    == [vec2(80.0, 78.0), vec2(84.0, 84.0), vec2(106.0, 84.0), vec2(110.0, 78.0)]

  // The front has two sides of 50, and its tab has one of 22 and two of √52.
  expect length(pattern.parts[2].cuts) == 136.422 and length(pattern.parts[2].folds) == 60.0
  expect length(pattern.parts[0].cuts) == 380.0 and length(pattern.parts[0].folds) == 160.0
}

test "a large card's pages are cut out whole, each from its own sheet" {
  pattern = draft(glued([box(0, :spine, 80, 20, 50)], on: CardSize { width: 148, length: 210 }))
  expect pattern.parts.map(part => part.placement.sheet) == [0, 1, 2, 2]
  for page in pattern.parts[..2] { expect length(page.cuts) == 716.0 and page.folds.is_empty() }

  // The base's spine is at x = 21 and the cover's at x = 169. Both start at y = 228, and run up.
  expect pattern.places[0].outline
    == [vec2(41.0, 163.0), vec2(35.0, 159.0), vec2(35.0, 137.0), vec2(41.0, 133.0)]
  expect pattern.places[1].outline
    == [vec2(119.0, 163.0), vec2(125.0, 159.0), vec2(125.0, 137.0), vec2(119.0, 133.0)]
}

test "a gable is cut and not folded" {
  house = Support { ..box(0, :spine, 80, 20, 50, width: 50), cut: :house }
  expect length(draft(glued([house])).parts[2].folds) == 50.0 + 2.0 * 7.0
}

test "even the lowest battlements are cut and not folded" {
  // A width of 35 has three teeth and four level stretches, each 5 long.
  rampart = Support { ..box(0, :spine, 80, 20, 50, width: 35), cut: :rampart }.turned(:height, 3)
  for part in draft(glued([rampart])).parts[2..] { expect length(part.folds) == 35.0 + 4.0 * 5.0 }
}

test "a V-fold is folded along its glue lines and its ridge, and nowhere else" (
  seed: u32,
  on: CardSize,
) {
  model = random_model(seed, on: on)
  for i, part in draft(model).parts[2..] {
    support = model.pieces[i / 2].support
    if support.cut.kind == :v_fold {
      expect length(part.folds) == F64(support.sizes.width + support.sizes.height)
    }
  }
}

test "no two places overlap on the same face of a part" (seed: u32, on: CardSize) {
  places = draft(random_model(seed, on: on)).places
  for i, a in places {
    for b in places[..i] {
      expect a.panel != b.panel
        or a.is_on_back != b.is_on_back
        or not overlaps(a.outline, b.outline)
    }
  }
}

test "a place is on the back only inside a piece" {
  model = glued([
    box(0, :spine, 80, 40, 40), box(1, :on(0, :base_foot), 15, 20, 22),
    box(2, :on(0, :inside), 15, 22, 22),
  ])
  expect draft(model).places.map(place => (place.panel, place.is_on_back))
    == [(0, false), (1, false), (0, false), (2, false), (2, true), (3, true)]
}

fn fits_its_sheet(pattern: Pattern) -> Bool {
  pattern.parts.all(part => part.cuts.all(cut => {
    -1e-6 <= cut.from.x <= sheet_width + 1e-6
      and heading_height - 1e-6 <= cut.from.y <= sheet_height + 1e-6
  }))
}

test "a card of any size is printed at that size, and on its sheets" {
  width = each(60..=150)
  for along in 80..=210 {
    size = CardSize { width, length: along }
    pattern = draft(Model(size))
    expect fits_its_sheet(pattern)
    expect pattern.sheet_count() == if size.width <= 116 and size.length <= 190 { 1 } else { 2 }
    for page in pattern.parts {
      expect length(page.cuts + page.folds) == F64(2 * (size.width + size.length))
    }
  }
}

test "the largest pieces fit on a sheet" {
  expect fits_its_sheet(draft(glued([box(0, :spine, 80, 80, 80, width: 150).turned(:rise, 30)])))
  tower = Support { ..peak(0, :spine, 40, 120, width: 80, sides: each(20, 50, 80)), cut: :tower }
  leaning = tower.turned(:cover_side, each(20, 50, 80)).turned(:rise, each(-70, -30, 0, 30, 70))
  expect fits_its_sheet(draft(glued([leaning])))
}

test "parts stay on their sheets, and clear of each other's tabs" (seed: u32, on: CardSize) {
  model = random_model(seed, on: on)
  pattern = draft(model)
  expect fits_its_sheet(pattern)
  for tab in pattern.tabs {
    sheet = pattern.parts[tab.panel].placement.sheet
    for panel, part in pattern.parts {
      if part.placement.sheet != sheet { continue }
      expect not overlaps(part.placement.polygon(model.outline(panel)), tab.outline)
    }

    for other in pattern.tabs[..tab.number - 1] {
      expect pattern.parts[other.panel].placement.sheet != sheet
        or not overlaps(other.outline, tab.outline)
    }
  }
}

test "every tab is the shape of its place, and its number lands face to face on it" (
  seed: u32,
  on: CardSize,
) {
  model = random_model(seed, on: on)
  pattern = draft(model)
  for i, tab in pattern.tabs {
    place = pattern.places[i]
    expect covers(
      pattern.parts[place.panel].placement.polygon(model.outline(place.panel)),
      place.outline,
    )
    for a in 0..4 {
      for b in 0..a {
        expect (tab.outline[a] - tab.outline[b]).length()
          .is_near((place.outline[a] - place.outline[b]).length(), 1e-6)
      }
    }

    // Two shapes that meet face to face are mirror images. One that's seen through the paper isn't.
    is_mirrored = signed_area(tab.outline) * signed_area(place.outline) < 0.0
    expect is_mirrored != place.is_on_back
  }
}

test "a piece's halves are printed joined at the ridge" (seed: u32, on: CardSize) {
  model = random_model(seed, on: on)
  parts = draft(model).parts
  for i, piece in model.pieces {
    (lower, upper) = (parts[2 * i + 2].placement, parts[2 * i + 3].placement)
    expect lower.sheet == upper.sheet
    for end in [piece.ridge.origin, piece.ridge.at(piece.ridge_length, 0.0)] {
      expect (lower.point(end) - upper.point(end)).length() < 1e-6
    }
  }
}

// A bold digit is 0.56 of its type's size in width, and 0.72 in height.
fn ink(number: Int, label: Label) -> Polygon {
  (width, height) = (0.56 * label.size * F64("{number}".size), 0.72 * label.size)
  rectangle(label.spot.x - width / 2.0, label.spot.y - height / 2.0, width, height)
}

test "every number can be read, in its own mark and clear of all the others" (
  seed: u32,
  on: CardSize,
) {
  pattern = draft(random_model(seed, if seed % 8 == 0 { 16 } else { 6 }, on: on))
  numbering = Numbering.of(pattern)
  (marks, labels) = (pattern.places + pattern.tabs, numbering.places + numbering.tabs)
  for i, a in marks {
    expect 2.0 <= labels[i].size <= 4.0
    expect covers(a.outline, rectangle(labels[i].spot.x, labels[i].spot.y, 0.1, 0.1))
    for j, b in marks[..i] {
      expect pattern.parts[a.panel].placement.sheet != pattern.parts[b.panel].placement.sheet
        or not overlaps(ink(a.number, labels[i]), ink(b.number, labels[j]))
    }
  }
}
