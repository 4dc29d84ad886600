// The cards that come with the page: a finished castle, six challenges and two blank ones. Where a
// card is optional, none stands for one of someone's own.
import vectors { vec3 }
import ./designs
import ./named_card { Draft, NamedCard }
import ./paper/card_size { CardSize, standard }
import ./paper/design { Design }
import ./paper/frame { Place }
import ./paper/goal { Goal, Opening }
import ./paper/support { Cut, Kind }

pub table Card  | title: Str   | opening: Opening {
  showpiece     | "Castle"     | :flat
  doorstep      | "Doorstep"   | :upright
  pine          | "Lone pine"  | :flat
  terraces      | "Terraces"   | :upright
  snag          | "The snag"   | :flat
  gatehouse     | "Gatehouse"  | :flat
  citadel       | "Citadel"    | :flat
  blank_upright | "Blank 90°"  | :upright
  blank_flat    | "Blank 180°" | :flat
}

// Any card that can be on the table.
pub type Choice = given(Card) | mine(id: Text)

pub fn Choice.name(self) -> Text {
  match self {
    :given(card) => card.name
    :mine(id) => id
  }
}

pub table brief(card: Card) -> Str {
  :showpiece     => "Nine pieces of folded paper, and one pull raises them all. Click any piece to change it, or learn the craft in the challenges."
  :doorstep      => "Glue a box pleat across the spine, and drag its handles until its gold tip is in the ring."
  :pine          => "This card opens flat, which pulls a plain pleat flat too. A V-fold stands up instead, but it needs room to lie down."
  :terraces      => "Three pleats on the spine would cut through each other. Each one makes new creases at its feet, so build on those."
  :snag          => "Both tips are in their rings, so what could go wrong? Pull the card, and then mend it."
  :gatehouse     => "Two of these rings are far from the spine. Raise a wall, and let its feet lift the rest."
  :citadel       => "Seven rings, and all that you've learned. Tall pieces need the most room to lie down in, so they go at the back."
  :blank_upright => "Make whatever you like. This card stands open at a right angle, like a stage."
  :blank_flat    => "Make whatever you like. This card opens flat on the table."
}

table rings(card: Card?) -> List<(Int, Int, Int)> {
  :doorstep  => [(40, 100, 50)]
  :pine      => [(0, 104, 90)]
  :terraces  => [(68, 80, 20), (40, 80, 42), (20, 80, 84)]
  :snag      => [(0, 45, 60), (-9, 84, 65)]
  :gatehouse => [(-57, 80, 50), (0, 80, 56), (57, 80, 50)]
  :citadel   => [(-64, 49, 40), (0, 38, 36), (64, 49, 40), (-48, 80, 70), (0, 76, 66), (48, 80, 70), (0, 112, 118)]
  else       => []
}

pub table first_design(card: Card?) -> Design {
  :showpiece => designs.castle()
  :snag      => designs.tangled_hillside()
  else       => Design()
}

// One way to meet a challenge.
pub table solution(card: Card?) -> Design? {
  :doorstep  => designs.doorstep()
  :pine      => designs.pine()
  :terraces  => designs.terraces()
  :snag      => designs.hillside()
  :gatehouse => designs.gatehouse()
  :citadel   => designs.castle()
  else       => none
}

// Whether a design is someone's own work, which no button could bring back.
pub fn is_own(card: Card?, design: Design) -> Bool {
  not design.supports.is_empty() and design != first_design(card) and solution(card) != design
}

pub fn Card.with_design(self, design: Design) -> NamedCard {
  claim result.draft.size == CardSize { width: 110, length: 160 }
  claim result.draft.opening == @opening and result.draft.design == design

  NamedCard { name: @title, draft: Draft { size: standard, opening: @opening, design } }
}

pub fn goal_of(card: Card?, opening: Opening) -> Goal {
  targets: List<Place> = rings(card).map(((x, y, z)) => vec3(F64(x), F64(y), F64(z)))
  Goal { opening, targets }
}

pub fn Card.is_challenge(self) -> Bool { not rings(self).is_empty() }
pub fn Card.next(self) -> Card? { Card.all.get(Int(self) + 1) }

// The cut that a new piece starts with, which on a challenge is one that suits it.
pub fn usual_cut(card: Card?, kind: Kind) -> Cut {
  suited = solution(card)?.supports.first_where(support => support.cut.kind == kind)
  suited?.cut else if kind == :pleat { Cut.rampart } else { Cut.wall }
}
