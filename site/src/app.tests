import shading { vec2 }
import test_tabs { BrowserTab, TestColor, css, open_tab, wait }
import ./places { bare_wall, clear_place, form_wheel, on_dabber, on_duct, rider_wheel }
import ./stage
import ./visit {
  advice, click_on, color_at, drag, is_blue, is_dark, is_gold, is_paper, is_pink, large_captions,
  ledger, look, on_block, on_stamp, open_press, pick, point_at, press_key, room, run_for, sail,
  shows_boats, shows_fish, sky,
}

with test_tabs

// ## Watching

test "the rollers carry a rainbow, from blue at the front to gold at the back" {
  set_time_limit(120s)
  tab = open_press()
  look(tab)
  expect is_blue(color_at(tab, on_duct(12)))
  expect is_pink(color_at(tab, on_duct(84)))
  expect is_gold(color_at(tab, on_duct(134)))
  expect is_dark(color_at(tab, on_duct(158)))
}

fn brightness(color: TestColor) -> Int { color.r + color.g + color.b }

test "the plate shows ink only where it's raised, and the wheels show what slides and touches" {
  set_time_limit(120s)
  tab = open_press()
  look(tab)

  // This row of the plate runs through the sky of two stamps, with a gutter between them.
  facing_us = stage.plate_axle + vec2(26.5, -15.3)
  expect is_blue(color_at(tab, facing_us + stage.lane_step * 33))
  expect is_dark(color_at(tab, facing_us + stage.lane_step * 72))

  // The slider's hub is brass and the form roller's is steel. There's a bead under the form roller.
  slider_hub = color_at(tab, vec2(139.6, 132.6) + stage.lane_step * 4.6 + vec2(0, -1.9))
  form_hub = color_at(tab, form_wheel + vec2(0, -1.7))
  expect slider_hub.r > slider_hub.b + 60 and 120 < form_hub.r < form_hub.b
  expect brightness(color_at(tab, vec2(147.3, 187.6))) > 600
  expect tab.browser_messages().is_empty()
}

test "the sun comes around again as a ghost, half a stamp to its left" {
  set_time_limit(120s)
  tab = open_press()
  run_for(tab, 2s)
  look(tab)
  ghost = color_at(tab, on_stamp(room.place(0), 1, 1, vec2(-17, -19)))
  beside = color_at(tab, on_stamp(room.place(0), 1, 1, vec2(-22.5, -19)))
  expect brightness(ghost) + 40 < brightness(beside)
}

// The colors up the line along which a dabber's knob bobs.
fn around_knob(tab: BrowserTab, dabber: Int) -> List<TestColor> {
  List.filled_by(3, k => color_at(tab, stage.dabber_foot(dabber) - vec2(0, F32(16 + k * 3))))
}

test "each dabber shows its ink" {
  set_time_limit(120s)
  tab = open_press()
  look(tab)
  expect around_knob(tab, 0).any(is_blue) and not around_knob(tab, 0).any(is_gold)
  expect around_knob(tab, 3).any(is_pink)
}

test "sheets ride out on the belt with their sails left white, and gather on the drying lines" {
  set_time_limit(120s)
  tab = open_press()
  look(tab)
  expect shows_boats(tab, stage.on_belt(195))
  expect shows_boats(tab, room.place(0)) and shows_boats(tab, room.kept_place())
  expect shows_fish(tab, room.place(4))
  expect is_dark(color_at(tab, room.place(6).center))
  run_for(tab, 6s)
  look(tab)
  expect shows_fish(tab, room.place(6))
}

test "the sheet in the press is printed as far as the plate, and each hanging one has a peg" {
  set_time_limit(120s)
  tab = open_press()
  run_for(tab, 2.8s)
  tab.click("Stop the press")
  look(tab)

  // By now 149 rows have gone through, so the sheet's head is at 299 and its tail is still to come.
  expect shows_boats(tab, stage.on_belt(149))
  expect is_dark(color_at(tab, vec2(315, stage.paper_y - 2)))
  peg = color_at(tab, room.place(0).center - room.place(0).down - vec2(0, 3))
  expect peg.r > 150 and peg.r > peg.b + 40
}

test "the sheets are still there after the GPU has been lost" {
  set_time_limit(120s)
  tab = open_press()
  tab.lose_gpu(missing_for: 1s)
  run_for(tab, 2.4s)
  look(tab)
  expect shows_fish(tab, room.place(4))
}

test "the press goes on after a sleep, in which the GPU went and came back between two frames" {
  set_time_limit(120s)
  tab = open_press()
  look(tab)
  tab.hide()
  tab.lose_gpu(missing_for: 1s)
  wait(10s)
  tab.show()
  wait(100ms)
  look(tab)
  expect shows_fish(tab, room.place(4))
}

test "a browser with no GPU is told so" {
  tab = open_tab("/")
  wait(50ms)
  expect tab.is_visible("This page needs WebGPU.")
}

test "the ledger adds up as ink flows onto the sheets" {
  set_time_limit(120s)
  tab = open_press()
  before = ledger(tab)
  run_for(tab, 1s)
  after = ledger(tab)
  expect after.dabbed > before.dabbed and after.sheets > before.sheets
  expect after.rollers > after.plate > 0 and after.rag == before.rag
}

// ## Playing

test "each sheet is labeled, and one can be kept beside the latest" {
  set_time_limit(120s)
  tab = open_press()
  expect tab.texts(css(".caption")) == [
    "Latest: no. 6, 78% even",
    "No. 5, 78%",
    "No. 4, 78%",
    "No. 3, 78%",
    "No. 2, 75%",
    "No. 1, 0%",
    "Best: no. 6, 78% even",
  ]
  expect tab.count(css(".pale")) == 1 and tab.count(css(".pale.large")) == 0
  tab.click("Compare sheet 1")
  run_for(tab, 1s)
  expect large_captions(tab)[1] == "Kept: no. 1, 0% even"
  expect tab.count(css(".pale.large")) == 1

  // The first sheet's right half went through before any ink had reached the plate.
  look(tab)
  expect is_paper(color_at(tab, on_stamp(room.kept_place(), 2, 1, sky)))
  click_on(tab, "Let go of sheet 1")
  expect large_captions(tab)[1] == "Best: no. 7, 80% even"
  click_on(tab, "Let go of sheet 7")
  expect large_captions(tab).size == 1
}

test "the press can be stopped, and hurried" {
  set_time_limit(120s)
  tab = open_press()
  tab.click("Stop the press")
  run_for(tab, 4s)
  expect large_captions(tab)[0].starts_with("Latest: no. 6,")
  tab.type("Speed", "16")
  tab.click("Run the press")
  run_for(tab, 2.6s)
  expect large_captions(tab)[0].starts_with("Latest: no. 9,")
}

test "a dab lands under the pointer, and nowhere else" {
  set_time_limit(120s)
  tab = open_press()
  tab.click("Stop the press")
  tab.click("Red")
  drag(tab, [on_duct(132)])
  expect advice(tab) == "Press to dab on red ink, or hold still to lay a stripe."
  look(tab)
  expect color_at(tab, on_duct(132)).g < 130
  expect is_gold(color_at(tab, on_duct(142)))
}

test "the rag wipes a roller bare, and is stained by it" {
  set_time_limit(120s)
  tab = open_press()
  tab.click("Stop the press")
  run_for(tab, 200ms)
  look(tab)
  (before, clean_rag) = (ledger(tab), color_at(tab, room.rag))
  expect not is_dark(clean_rag)
  tab.click("Rag")
  drag(tab, [on_duct(60), on_duct(110)])
  run_for(tab, 200ms)
  look(tab)
  after = ledger(tab)
  expect after.rag > before.rag and after.dabbed == before.dabbed and after.sheets == before.sheets
  expect color_at(tab, on_duct(84)).g > 150

  drag(tab, [room.rag])
  run_for(tab, 200ms)
  look(tab)
  expect (ledger(tab).rollers, ledger(tab).plate) == (0, 0)
  expect color_at(tab, room.rag) != clean_rag
}

test "a dabber takes the chosen ink, and the flow can be shut off" {
  set_time_limit(120s)
  tab = open_press()
  tab.click("Gold")
  drag(tab, [on_dabber(0)])
  tab.type("Ink flow", "0")
  run_for(tab, 200ms)
  before = ledger(tab)
  run_for(tab, 1s)
  look(tab)
  expect around_knob(tab, 0).any(is_gold)
  expect ledger(tab).dabbed == before.dabbed
}

test "a roller that's dragged out of the train stops those above it, until it's put back" {
  set_time_limit(120s)
  tab = open_press()
  drag(tab, [rider_wheel, clear_place])
  point_at(tab, bare_wall)
  look(tab)
  expect advice(tab) == "The top roller is idle. Link it to the plate with rollers that touch."

  // It has a ring around it, since it's the picked one.
  expect brightness(color_at(tab, clear_place - vec2(10.1, 0))) > 500
  expect is_blue(color_at(tab, clear_place + vec2(16, -8)))
  expect is_dark(color_at(tab, rider_wheel - vec2(5, 0)))
  drag(tab, [clear_place, rider_wheel + vec2(-3, 2)])
  point_at(tab, bare_wall)
  expect advice(tab).starts_with("Dab ink")
}

test "a roller can be added, resized, set sliding and taken out" {
  set_time_limit(120s)
  tab = open_press()
  rag_before = ledger(tab).rag
  expect tab.is_checked("Apprentice")
  click_on(tab, "Add a roller")
  expect tab.is_visible("1.36 stamps around") and not tab.is_checked("Apprentice")
  tab.type("Size", "112")
  tab.click("Slides")
  run_for(tab, 1s)
  expect tab.is_visible("2.00 stamps around") and tab.is_checked("Slides")
  expect ledger(tab).rag == rag_before
  tab.click("Take out")
  run_for(tab, 200ms)
  expect ledger(tab).rag > rag_before and not tab.is_visible("Take out")
}

// The wheel of the middle one of Grand's three rollers on the plate.
const grand_middle = vec2(136.8, 177.4)
const would_lose_touch = "It stops at this size, or it couldn't keep all its touches."

test "the slider shows the size that a roller stopped at, and the advice says why" {
  set_time_limit(120s)
  tab = open_press()
  drag(tab, [form_wheel])
  for _ in 0..2 {
    tab.type("Size", "32")
    wait(50ms)
    expect tab.is_visible("1.39 stamps around") and tab.value("Size") == "78"
    expect advice(tab) == would_lose_touch
  }

  point_at(tab, bare_wall)
  expect advice(tab) == would_lose_touch
  tab.type("Size", "160")
  wait(50ms)
  expect tab.is_visible("2.86 stamps around") and advice(tab).starts_with("Dab ink")
}

test "the keys can't resize a roller that three others hold" {
  set_time_limit(120s)
  tab = open_press()
  tab.click("Stop the press")
  pick(tab, "Trains", "Grand: three rollers on the plate")
  run_for(tab, 200ms)
  before = ledger(tab)
  for key in ["]", "["] {
    drag(tab, [grand_middle])
    expect advice(tab).starts_with("Drag to move")
    tab.press(key)
    run_for(tab, 200ms)
    expect tab.is_visible("1.36 stamps around") and advice(tab) == would_lose_touch
    expect ledger(tab) == before
  }

  point_at(tab, on_duct(84))
  expect advice(tab).starts_with("Press to dab")
}

test "a ready-made train takes the place of the old one" {
  set_time_limit(120s)
  tab = open_press()
  pick(tab, "Trains", "Bare: build your own")
  look(tab)
  expect is_dark(color_at(tab, rider_wheel + vec2(40, -20)))
  expect is_blue(color_at(tab, on_duct(12)))
}

test "what's cut from the plate stops printing, and what's raised starts" {
  set_time_limit(120s)
  tab = open_press()
  look(tab)
  expect is_dark(color_at(tab, on_block(sail))) and not is_dark(color_at(tab, on_block(sky)))
  for y in -1..=1 {
    drag(tab, [on_block(sky + vec2(-4, F32(y * 3))), on_block(sky + vec2(4, F32(y * 3)))])
  }

  tab.click("Raise")
  for y in -1..=1 {
    drag(tab, [on_block(sail + vec2(-4, F32(y * 3))), on_block(sail + vec2(4, F32(y * 3)))])
  }

  // A cell that has just been raised is dry, and takes a sheet or two to print at full strength.
  run_for(tab, 14s)
  look(tab)
  expect is_dark(color_at(tab, on_block(sky))) and not is_dark(color_at(tab, on_block(sail)))
  expect is_paper(color_at(tab, on_stamp(room.place(0), 1, 1, sky)))
  expect is_blue(color_at(tab, on_stamp(room.place(0), 1, 1, sail)))
}

test "a blank plate prints blank sheets" {
  set_time_limit(120s)
  tab = open_press()
  pick(tab, "Plates", "Blank")
  run_for(tab, 9s)
  expect large_captions(tab)[0] == "Latest: no. 9, blank"
  expect tab.attribute("Raise", "aria-pressed") == "true"
}

test "the keys pick an ink and work on a roller, and the help lists them" {
  set_time_limit(120s)
  tab = open_press()
  for key in ["4", "a", "]", "]", "s", "p"] { press_key(tab, key) }

  expect tab.attribute("Gold", "aria-pressed") == "true" and tab.is_visible("Run the press")
  expect tab.value("Size") == "78" and tab.is_checked("Slides")
  tab.click("Help")
  expect tab.is_visible("Take the roller out") and tab.is_visible("The ink desk")
  tab.click("Back to the press")
  expect not tab.is_visible("Take the roller out")
}
