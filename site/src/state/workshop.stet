// The card that's on the table, and its design.
import ../cards { Card, first_design }
import ../paper/model { Model }
import ./motion

pub var card = Card.showpiece

pub live goal = @card.goal()
pub live design = first_design(@card)
pub live model = Model.of(@design) catch _ { panic("a design was kept that can't be glued") }

pub fn open(chosen: Card) {
  @card = chosen
  motion.forget_trial()
}
