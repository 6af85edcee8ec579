// What the page's controls can ask of the world.
import shading { Vec2 }
import ./brush { Brush }
import ./dabbers { Flow }
import ./world { Speed, World }

// The pointer's places run from (0, 0) to (1, 1) across the picture.
pub type Order =
  | point(Vec2)
  | press(Vec2)
  | release
  | leave
  | set_running(Bool)
  | set_speed(Speed)
  | keep_sheet(number: Int)
  | let_go_of_sheet
  | pick_up(Brush)
  | set_flow(Flow)
  | wash_up

pub fn Order.apply(self, edit world: World) {
  match self {
    :point(at) => world.hand.move_to(world.layout.from_picture(at), edit world.shop, world.sight())
    :press(at) => world.hand.press(world.layout.from_picture(at), edit world.shop, world.sight())
    :release => world.hand.grip = :open
    :leave => (world.hand.at, world.hand.grip) = (none, :open)
    :set_running(is_running) => world.is_running = is_running
    :set_speed(speed) => world.speed = speed
    :keep_sheet(number) => world.gallery.keep(number, world.layout)
    :let_go_of_sheet => world.gallery.let_go()
    :pick_up(brush) => world.hand.brush = brush
    :set_flow(flow) => world.shop.dabbers.flow = flow
    :wash_up => world.shop.wash_up()
  }
}
