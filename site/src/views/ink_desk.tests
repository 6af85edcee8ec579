import shading { Quad, Vec2, vec2 }
import test_tabs { BrowserTab, css, wait }
import ../layout { Layout }
import ../places { bare_wall, on_dabber }
import ../setup { Setup }
import ../shop { Shop }
import ../stage
import ../visit {
  click_on, color_at, desk_keys, drag, is_dark, look, open_press, open_stopped, pick, point_at,
  press_key, pull, reopen_on, resize, room, run_for, saved, shows_boats, undo,
}

with test_tabs

fn open_desk() -> BrowserTab { open_press(width: 1280, height: 800) }

// The strength, and then the six readings.
fn latest_figures(tab: BrowserTab) -> List<Text> { tab.texts(css(".gauge:not(.kept) .figure")) }
fn kept_figures(tab: BrowserTab) -> List<Text> { tab.texts(css(".gauge.kept .figure")) }

fn verdict_shown(tab: BrowserTab) -> Text { tab.texts(css(".verdict"))[0] }

test "the desk reads the Cat's fortieth sheet, and Correct and Undo each set all six keys" {
  set_time_limit(240s)
  tab = open_desk()
  reopen_on(tab, Setup.of(Shop(:classic, :cat)))
  expect tab.is_disabled("Correct") and tab.is_visible("4 sheets to go")
  tab.type("Speed", "16")
  run_for(tab, 2s)
  expect tab.is_disabled("Correct") and tab.is_visible("1 sheet to go")
  run_for(tab, 31s)
  tab.click("Stop the press")
  expect tab.is_visible("Latest: no. 40, 73% even")
  expect latest_figures(tab) == ["126", "118", "123", "139", "112", "134", "142"]
  expect verdict_shown(tab) == "Stripe 6 is heavy."

  click_on(tab, "Correct")
  expect desk_keys(tab) == [85, 81, 72, 89, 75, 70]
  expect tab.is_disabled("Correct") and tab.is_visible("10 sheets to go")
  press_key(tab, "ctrl+z")
  expect desk_keys(tab) == [100; 6] and tab.is_disabled("Undo")
  expect tab.is_disabled("Correct") and tab.is_visible("10 sheets to go")
}

test "a Correct that changes no key starts no wait, saves nothing and isn't a change" {
  set_time_limit(240s)
  tab = open_stopped()
  pick(tab, "Plates", "Blank")
  tab.type("Speed", "16")
  tab.click("Run the press")
  while tab.is_disabled("Correct") { run_for(tab, 2s) }
  tab.click("Stop the press")

  // Even saving the same setup again would now show.
  tab.store(:local, "setup", none)
  click_on(tab, "Correct")
  expect desk_keys(tab) == [100; 6] and tab.is_enabled("Correct")
  expect tab.stored(:local, "setup") is none
  undo(tab)
  expect saved(tab) == Setup.of(Shop(:classic, :boat)) and tab.is_disabled("Undo")
}

test "after a wash by its button, its key or the rag, the desk and Help say thirty sheets" {
  set_time_limit(120s)
  tab = open_stopped(width: 1000, height: 600)
  match each("button", "key", "rag") {
    "button" => tab.click("Wash the press")
    "key" => tab.press("w")
    else => drag(tab, [room.rag])
  }

  click_on(tab, "Fresh ink")
  expect tab.is_disabled("Correct") and tab.is_visible("30 sheets to go")
  tab.click("Help")
  expect tab.has_text(css(".help"), "thirty sheets after a wash")
}

// How far along its track each of these bars reaches, where the notch is at the target.
fn bar_readings(tab: BrowserTab, gauges: Str, target: F64) -> List<F64> {
  track = tab.bounding_boxes(css("{gauges} .bar"))[0]
  tab.bounding_boxes(css("{gauges} .bar i")).map(bar => bar.width / track.width * 2.0 * target)
}

test "the desk shows the sheet that's beside the latest, and draws both against the target" {
  set_time_limit(120s)
  tab = open_stopped()
  sixth: List<Text> = ["101", "100", "106", "97", "100", "103", "98"]
  expect latest_figures(tab) == sixth and kept_figures(tab) == sixth
  expect tab.is_visible("Best strength") and verdict_shown(tab) == "Stripe 2 is heavy."
  tab.click("Compare sheet 1")
  tab.type("Target", "120")
  wait(50ms)
  expect latest_figures(tab) == sixth and kept_figures(tab)[0] == "51"
  expect tab.is_visible("Kept strength") and verdict_shown(tab) == "Stripe 3 is starved."
  for (gauges, figures) in [(".gauge:not(.kept)", sixth), (".gauge.kept", kept_figures(tab))] {
    bars = bar_readings(tab, gauges, 120.0)
    for stripe in 0..6 { expect "{bars[stripe].to_fixed(0)}" == figures[stripe + 1] }
  }

  for number in [1, 6] { click_on(tab, "Let go of sheet {number}") }

  expect kept_figures(tab) == List.filled(7, "–") and tab.count(css(".kept .bar i")) == 0
}

test "the desk says when to open the flow, when it's up to the rollers, and when nothing's raised" {
  set_time_limit(120s)
  tab = open_stopped()
  tab.type("Target", "150")
  tab.type("Key 3", "150")
  wait(50ms)
  expect verdict_shown(tab) == "Stripe 3 is starved, with its key at 150. Try more flow."
  pick(tab, "Trains", "Bare: build your own")
  expect verdict_shown(tab) == "Stripe 3 is starved."
  undo(tab)
  expect verdict_shown(tab).ends_with("Try more flow.")
  tab.type("Ink flow", "16")
  wait(50ms)
  expect verdict_shown(tab) == "Stripe 3 is starved."
  reopen_on(tab, Setup { ..Setup.of(Shop(:stripes, :solid)), target: 110 })
  expect verdict_shown(tab) == "All are within 5. The rest is up to the rollers."
  reopen_on(tab, Setup.of(Shop(:classic, :blank)))
  expect verdict_shown(tab) == "Nothing was raised, so there's nothing to read."
  expect latest_figures(tab) == List.filled(7, "–")
}

fn swatch_style(tab: BrowserTab, stripe: Int) -> Text {
  tab.attribute(css(".stripe[aria-label^='Stripe {stripe}'] .swatch"), "style") else ""
}

test "each key shows its dabber's color, even at rest, and none if that's empty" {
  set_time_limit(120s)
  tab = open_desk()
  tab.type("Key 1", "0")
  tab.click("Rag")
  drag(tab, [on_dabber(1)])
  expect swatch_style(tab, 1).contains("21, 150, 209")
    and swatch_style(tab, 6).contains("246, 201, 21")
  expect swatch_style(tab, 2) == "" and tab.count(css("[aria-label='Stripe 2, no ink']")) == 1
}

test "a drag of a key is one change, and the keys and the target outlast the apprentice" {
  set_time_limit(240s)
  tab = open_desk()
  pull(tab, "Key 3", [0.645, 0.53, 0.414])
  expect desk_keys(tab) == [100, 100, 60, 100, 100, 100] and not tab.is_checked("Apprentice")
  undo(tab)
  expect desk_keys(tab) == [100; 6] and tab.is_disabled("Undo")

  tab.type("Key 3", "60")
  tab.type("Target", "90")
  tab.click("Apprentice")
  tab.type("Speed", "16")
  run_for(tab, 20s)
  for is_working in [true, false] {
    expect tab.is_checked("Apprentice") == is_working
    expect desk_keys(tab) == [100, 100, 60, 100, 100, 100] and tab.value("Target") == "90"
    if is_working { tab.reload() }
    wait(50ms)
  }
}

// ## Marks

// The stripes that have a frame's dark edge between them and the next, in a sheet's white margin.
fn edges_above(tab: BrowserTab, sheet: Quad) -> List<Int> {
  [1, 2, 3, 4, 5].filter(stripe => {
    edge = sheet.center + vec2(-40.5, 33 - 11 * F32(stripe))
    [-3, -2, -1, 0, 1, 2, 3].any(k => is_dark(color_at(tab, edge + vec2(0, F32(k) * 0.43))))
  })
}

fn is_bright(tab: BrowserTab, at: Vec2) -> Bool {
  color = color_at(tab, at)
  color.r > 220 and color.g > 200 and color.b < color.r - 40
}

// The stripes whose dabbers have a ring, which are also the ones that are framed on both sheets.
fn marked(tab: BrowserTab) -> List<Int> {
  look(tab)
  ringed = [1, 2, 3, 4, 5, 6].filter(
    stripe => is_bright(tab, stage.dabber_foot(stripe - 1) - vec2(6.5, 18.7))
  )
  edges = [1, 2, 3, 4, 5].filter(stripe => ringed.has(stripe) or ringed.has(stripe + 1))
  expect edges_above(tab, room.place(0)) == edges and edges_above(tab, room.kept_place()) == edges
  ringed
}

test "Tab reaches each key, which marks its dabber and its bands, and an arrow moves it by 1" {
  set_time_limit(240s)
  tab = open_desk()
  tab.press("p")
  expect marked(tab) == []
  for _ in 0..20 {
    if not tab.is_focused("Target") { tab.press("tab") }
  }

  tab.press("right")
  for stripe in 1..=6 {
    tab.press("tab")
    tab.press(if stripe % 2 == 0 { "right" } else { "left" })
    expect marked(tab) == [stripe]
  }

  expect desk_keys(tab) == [99, 101, 99, 101, 99, 101] and tab.value("Target") == "105"
  tab.press("tab")
  tab.press("ctrl+z")
  expect marked(tab) == [] and desk_keys(tab) == [99, 101, 99, 101, 99, 100]
}

test "pointing at a key marks its stripe, and the pointer or the focus that moved last wins" {
  set_time_limit(240s)
  tab = open_stopped()
  tab.hover("Key 2")
  expect marked(tab) == [2] and tab.is_checked("Apprentice")
  tab.focus("Key 5")
  expect marked(tab) == [5]
  tab.hover("Key 3")
  expect marked(tab) == [3]
  point_at(tab, bare_wall)
  expect marked(tab) == [5]
}

// ## In windows of all sizes

test "on a desktop the desk is in view from the start, clear of the picture and the card" {
  set_time_limit(120s)
  tab = open_press(width: 1280, height: 800)
  tab.click("Add a roller")
  for (width, height) in [(1280, 800), (1000, 600), (1920, 1000)] {
    resize(tab, width, height)
    desk = tab.bounding_box(css(".desk"))
    for other in ["canvas", ".roller-card", ".toolbar"] {
      expect not desk.overlaps(tab.bounding_box(css(other)))
    }

    expect desk.y + desk.height < F64(height) and not tab.overflows_horizontally(css(".desk"))
  }
}

test "in any small window, all of the desk and both large sheets are in view together" {
  set_time_limit(240s)
  tab = open_stopped(width: 390, height: 800, has_touch: each(false, true))
  tab.click("Add a roller")
  tab.click(css(".unfold"))
  tab.press("tab")
  expect tab.is_focused("Target")
  look(tab)
  expect shows_boats(tab, Layout(0.6).place(0)) and shows_boats(tab, Layout(0.6).kept_place())
  for (width, height) in [(390, 800), (360, 640), (600, 900), (768, 1024), (800, 390), (960, 560)] {
    resize(tab, width, height)
    (desk, correct) = (tab.bounding_box(css(".desk")), tab.bounding_box("Correct"))
    expect correct.y + correct.height <= desk.y + desk.height < F64(height)
    expect not tab.overflows_horizontally(css(".desk"))
    covers = tab.bounding_boxes(css(".desk, .roller-card, .toolbar"))
    for label in ["Compare sheet 6", "Let go of sheet 6"] {
      sheet = tab.bounding_box(label)
      expect sheet.width > 60.0 and not covers.any(cover => cover.overlaps(sheet))
    }
  }
}
