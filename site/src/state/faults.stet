// What's wrong with the design, and the panels that are at fault, which every view colors alike.
import ../paper/collision { collisions_at }
import ../paper/collision/kinds { Collision }
import ../paper/goal { panels_sticking_out, stands_up }
import ./motion
import ./workshop

pub live jam_collisions: List<Collision> = if motion.verdict?.jam is some(jam) {
  collisions_at(workshop.model, jam.degrees)
} else {
  []
}

pub live jammed = (@jam_collisions + motion.collisions).flat_map(it => [it.first, it.second])
pub live sticking_out = panels_sticking_out(workshop.model)
pub live lies_flat = not stands_up(workshop.model, motion.open_pose.frames, workshop.goal.opening)
