// Each of these opens the page more than once, and the browser keeps the setup in between.
import json
import shading { vec2 }
import test_tabs { BrowserTab, css, wait }
import ./places { on_dabber }
import ./rigs { Rig }
import ./setup { Setup, saved_without_desk }
import ./shop { Shop }
import ./stage
import ./train { Mount }
import ./visit {
  color_at, desk_keys, drag, is_dark, large_captions, ledger, look, on_block, open_press, reload,
  run_for, saved, sky, undo,
}

with test_tabs

fn set_flow(tab: BrowserTab, flow: Int) {
  tab.type("Ink flow", "{flow}")
  wait(50ms)
}

test "after the apprentice's twenty sheets, an Undo or a reload gives back her setup" {
  set_time_limit(240s)
  tab = open_press()
  drag(tab, [on_block(sky - vec2(4, 0)), on_block(sky + vec2(4, 0))])
  tab.click("Add a roller")
  tab.click("Green")
  drag(tab, [on_dabber(0)])
  set_flow(tab, 5)
  hers = saved(tab)
  expect (hers.mounts.size, hers.pots[0], hers.flow) == (7, :green, 5)
  tab.click("Apprentice")
  tab.type("Speed", "16")
  run_for(tab, 20s)
  expect saved(tab) == hers

  if each("Undo", "reload") == "Undo" {
    undo(tab)
  } else {
    reload(tab)
    expect tab.is_disabled("Undo") and ledger(tab).rag == 0
    expect large_captions(tab)[0].starts_with("Latest: no. 6,") and ledger(tab).sheets > 0
    expect tab.is_visible("Stop the press")
  }

  look(tab)
  expect is_dark(color_at(tab, on_block(sky))) and not tab.is_checked("Apprentice")
  expect tab.value("Ink flow") == "5"

  // One more change has the page write out all that it has.
  set_flow(tab, 6)
  expect saved(tab) == Setup { ..hers, flow: 6 }
  undo(tab)
  expect saved(tab) == hers
}

test "a setup that can't be read or can't run opens as a first visit does, and isn't saved over" {
  set_time_limit(240s)
  tab = open_press()
  first_captions = tab.texts(css(".caption"))
  expect tab.stored(:local, "setup") is none
  good = Setup.of(Shop(:haunted, :cat))
  text = json.encode(good)
  for bad in [
    text.first_bytes(1000),
    text.replace(`"flow":8`, `"flow":17`),
    json.encode(Setup { ..good, mounts: [] }),
    json.encode(Setup { ..good, mounts: good.mounts + [Mount { x: 0, y: 0, rows: 60 }] }),
  ] {
    tab.store(:local, "setup", bad)
    reload(tab)
    expect tab.texts(css(".caption")) == first_captions and tab.is_checked("Apprentice")
    expect tab.stored(:local, "setup") == bad
  }

  set_flow(tab, 5)
  expect saved(tab).flow == 5
}

test "a setup that was saved before there was an ink desk opens, with all seven at 100" {
  set_time_limit(120s)
  tab = open_press(width: 1280, height: 800)
  hers = Setup { ..Setup.of(Shop(:haunted, :cat)), pots: [:green, none, :sky, :rose, :red, :gold] }
  tab.store(:local, "setup", saved_without_desk(hers.relief))
  reload(tab)
  expect desk_keys(tab) == [100; 6] and tab.value("Target") == "100"
  expect tab.value("Ink flow") == "5" and not tab.is_checked("Apprentice")
  set_flow(tab, 8)
  expect saved(tab) == hers
}

test "the press carries on if saving fails, and the next change is saved if it can be" {
  set_time_limit(120s)
  tab = open_press()
  tab.set_storage_full(true)
  set_flow(tab, 5)
  before = ledger(tab)
  run_for(tab, 1s)
  expect ledger(tab).sheets > before.sheets and tab.value("Ink flow") == "5"
  warning = "This browser couldn't save your setup."
  expect tab.stored(:local, "setup") is none and tab.is_visible(warning)
  tab.set_storage_full(false)
  undo(tab)
  expect saved(tab).flow == 8 and not tab.is_visible(warning)
}

test "with two tabs, the last change is saved, and neither disturbs the other's press" {
  set_time_limit(240s)
  (one, other) = (open_press(), open_press())
  one.click("Trains")
  one.click("Bare: build your own")
  wait(50ms)
  expect saved(other).mounts.size == 2
  expect other.is_checked("Apprentice") and other.is_disabled("Undo")
  set_flow(other, 3)
  expect saved(one).flow == 3 and saved(one).mounts[2..] == Rig.classic.mounts()
  expect one.value("Ink flow") == "8"
  one.click("Undo")
  wait(50ms)
  expect saved(other).flow == 8 and other.value("Ink flow") == "3"
}
