// What the page's controls can ask of the world.
import ./world { Speed, World }

pub type Order = set_running(Bool) | set_speed(Speed) | keep_sheet(number: Int) | let_go_of_sheet

pub fn Order.apply(self, edit world: World) {
  match self {
    :set_running(is_running) => world.is_running = is_running
    :set_speed(speed) => world.speed = speed
    :keep_sheet(number) => world.gallery.keep(number, world.layout)
    :let_go_of_sheet => world.gallery.let_go()
  }
}
