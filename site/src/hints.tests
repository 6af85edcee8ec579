import shading { Vec2 }
import test_tabs { BrowserTab }
import ./places { duct_skin, on_dabber, wheel_of }
import ./visit { advice, click_on, open_stopped, point_at, room }

with test_tabs

fn advice_at(tab: BrowserTab, at: Vec2) -> Text {
  point_at(tab, at)
  advice(tab)
}

test "the advice says what a press would do, to each thing and with each tool" {
  set_time_limit(120s)
  tab = open_stopped()
  expect advice_at(tab, wheel_of(train.plate_mount))
    == "The plate's cylinder is bolted in, and drives all that touches it."
  expect advice_at(tab, wheel_of(train.duct_mount))
    == "The top roller is bolted in, under the dabbers."
  expect advice_at(tab, on_dabber(0)) == "Click to load this dabber with rose ink."
  expect advice_at(tab, room.rag) == "Click the rag to wash the whole press."
  expect advice_at(tab, room.block) == "Draw to cut the plate away. What's cut away never prints."

  click_on(tab, "Rag")
  expect advice_at(tab, on_dabber(0)) == "Click to empty this dabber."
  expect advice_at(tab, duct_skin) == "Press to wipe ink onto the rag."
  click_on(tab, "Raise")
  expect advice_at(tab, room.block)
    == "Draw to raise the plate. What's raised takes ink, and prints."
}
