// Turns one of a support's dials, as far as every tab stays on paper.
import ./card_size { CardSize }
import ./design { Design }
import ./model { Misfit, misfit }
import ./support { Dial, Support }

// How far a dial went, and what stopped it if that was short of where it was sent.
pub data Turn { design: Design, stopped_by: Misfit? }

// Turns a dial to `value`, or else to the nearest value on the way there at which everything fits.
pub fn turn(design: Design, size: CardSize, support: Support, dial: Dial, value: Int) -> Turn {
  claim result.design == design or misfit(result.design, size) is none

  // No piece is lost, and no other piece or other dial is changed.
  claim result.design.supports.size == design.supports.size
  claim every i, was in design.supports {
    now = result.design.supports[i]
    now == was
      or (was.id == support.id and now.id == was.id and every other: Dial {
        other == dial or now.sizes.get(other) == support.sizes.get(other)
      })
  }

  from = support.sizes.get(dial)
  to = support.turned(dial, value).sizes.get(dial)
  var stopped_by: Misfit? = none
  for short in 0..(to - from).abs() {
    var changed = design
    changed.replace(support.turned(dial, if to > from { to - short } else { to + short }))
    why = misfit(changed, size) else return Turn { design: changed, stopped_by }
    stopped_by = why
  }

  Turn { design, stopped_by }
}
