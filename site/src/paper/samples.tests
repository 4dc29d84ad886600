// Supports and models for the other tests to share.
import ./design { Design }
import ./model { Model }
import ./support { Cut, Dial, Id, Seat, Sizes, Support, limits }

pub fn box(id: Id, seat: Seat, at: Int, base: Int, cover: Int, width: Int = 30) -> Support {
  sizes = Sizes { position: at, base_side: base, cover_side: cover, width, height: 5 }
  Support { id, seat, cut: :block, sizes }
}

pub fn peak(id: Id, seat: Seat, at: Int, height: Int, width: Int = 40, sides: Int = 60) -> Support {
  sizes = Sizes { position: at, base_side: sides, cover_side: sides, width, height }
  Support { id, seat, cut: :peak, sizes }
}

pub fn glued(supports: [Support]) -> Model {
  Model.of(Design.of(supports)) catch misfit { panic("the sample doesn't fit") }
}
