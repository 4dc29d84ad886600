import ./paper/collision { collisions_at }
import ./paper/goal { is_reached, panels_sticking_out, reach }
import ./paper/model { Model }
import ./paper/pose { Pose }
import ./paper/trial { Jam, Trial }

fn Card.goal(self) -> Goal { goal_of(self, @opening) }

test "every challenge can be met, and none is met to begin with" {
  card = each(Card.all.filter(it => it.is_challenge()))
  answer = solution(card) else panic("a challenge has no solution")
  expect Trial(Model.of(answer, standard), card.goal()).is_success()
  expect not Trial(Model.of(first_design(card), standard), card.goal()).is_success()
}

test "no tip can be in two rings at once" {
  targets = each(Card.all).goal().targets
  for i, a in targets { expect targets[..i].all(b => (a - b).length() > 2.0 * reach) }
}

test "the castle works, and has the nine pieces that its brief says" {
  model = Model.of(first_design(:showpiece), standard)
  expect Trial(model, Card.showpiece.goal()).is_success() and model.pieces.size == 9
}

test "the snag looks right until it's pulled" {
  (model, goal) = (Model.of(first_design(:snag), standard), Card.snag.goal())
  tips = Pose(model, 180.0).tips(model)
  expect goal.targets.all(target => is_reached(tips, target))
  expect panels_sticking_out(model).is_empty() and collisions_at(model, 180.0).is_empty()
  expect Trial(model, goal).jam == Jam { step: 319, degrees: 79.75 }
}

test "a design is my own unless it's empty, or this card came with it" {
  card = each(Card.all)
  expect not is_own(card, Design()) and not is_own(card, first_design(card))
  expect is_own(card, designs.castle()) == (card is not :showpiece | :citadel)
  expect is_own(card, designs.hillside()) == (card != :snag)
  expect is_own(card, designs.castle().without(8))
}
