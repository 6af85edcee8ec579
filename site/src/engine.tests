import shading { vec2 }
import test_tabs { wait }
import ./visit {
  color_at, is_dark, look, on_block, open_press, point_at, room, run_for, shows_fish, sky,
}

with test_tabs

test "however frames fall around a lost GPU, the work is kept and the hand lets go" {
  set_time_limit(240s)
  (sees_it_go, sees_it_missing) = (each(false, true), each(false, true))
  tab = open_press()
  tab.click("Stop the press")
  (above, below) = (on_block(sky - vec2(0, 8)), on_block(sky + vec2(0, 8)))
  point_at(tab, above)
  tab.pointer_down()
  look(tab)

  if not sees_it_go { tab.hide() }
  tab.lose_gpu(missing_for: 1s)
  wait(50ms)
  if sees_it_missing { tab.show() } else { tab.hide() }
  run_for(tab, 3s)
  tab.show()

  // The page would have missed a release meanwhile, so it has to treat the stroke as over.
  point_at(tab, below)
  look(tab)
  expect shows_fish(tab, room.place(4)) and is_dark(color_at(tab, above))
  expect not is_dark(color_at(tab, on_block(sky)))
}
