// A line of advice about whatever the pointer is on, or else about the state of the press.
import ./train { duct }
import ./world { World }

pub fn hint(world: World) -> Text {
  brush = world.hand.brush
  match world.hand.target(world.sight()) {
    :dabber(_) => match brush {
      :ink(pot) => "Click to load this dabber with {pot.name} ink."
      :rag => "Click to empty this dabber."
    }
    :skin(..) => match brush {
      :ink(pot) => "Press to dab on {pot.name} ink, or hold still to lay a stripe."
      :rag => "Press to wipe ink onto the rag."
    }
    :rag => "Click the rag to wash the whole press."
    :wheel(_) | :nothing => state_of_press(world)
  }
}

fn state_of_press(world: World) -> Text {
  if not world.shop.press.train.is_turning(duct) {
    return "The top roller is idle. Link it to the plate with rollers that touch."
  }

  "Dab ink on a roller."
}
