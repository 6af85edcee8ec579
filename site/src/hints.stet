// A line of advice about whatever the pointer is on, or else about the state of the press.
import ./resizing { Obstacle }
import ./train { duct }
import ./world { World }

pub fn hint(world: World) -> Text {
  if world.hand.stopped_by is some(obstacle) { return why_it_stopped(obstacle) }
  if world.hand.grip is :moving(_, avoided_lock) {
    return if avoided_lock {
      "Not there: a ring with an odd number of rollers would lock."
    } else {
      state_of_press(world)
    }
  }

  brush = world.hand.brush
  match world.hand.hit(world.sight()) {
    :dabber(_) => match brush {
      :ink(pot) => "Click to load this dabber with {pot.name} ink."
      :rag => "Click to empty this dabber."
    }
    :skin(..) => match brush {
      :ink(pot) => "Press to dab on {pot.name} ink, or hold still to lay a stripe."
      :rag => "Press to wipe ink onto the rag."
    }
    :block => match world.hand.chisel {
      :cut => "Draw to cut the plate away. What's cut away never prints."
      :raise => "Draw to raise the plate. What's raised takes ink, and prints."
    }
    :rag => "Click the rag to wash the whole press."
    :wheel(train.plate) => "The plate's cylinder is bolted in, and drives all that touches it."
    :wheel(train.duct) => "The top roller is bolted in, under the dabbers."
    :wheel(_) => "Drag to move this roller, or click to change it."
    :nothing => state_of_press(world)
  }
}

table why_it_stopped(obstacle: Obstacle) -> Str {
  :lost_touch   => "It stops at this size, or it couldn't keep all its touches."
  :other_roller => "It stops at this size, since another roller is in the way."
  :frame        => "It stops at this size, since the frame is in the way."
  :lock         => "It stops at this size, or an odd ring of rollers would lock."
}

fn state_of_press(world: World) -> Text {
  if not world.shop.press.train.is_turning(duct) {
    return "The top roller is idle. Link it to the plate with rollers that touch."
  }

  "Dab ink on a roller, drag one by its wheel, or draw on the plate."
}
