import test_tabs { BrowserTab, css }
import ../visit { open_stopped, pick, saved, undo }

with test_tabs

fn picked(tab: BrowserTab) -> List<Text> { tab.texts(css(".chisels [aria-pressed=true]")) }

test "Blank picks Raise and any other plate picks Cut, which Undo leaves as it is" {
  set_time_limit(120s)
  tab = open_stopped()
  pick(tab, "Plates", "Blank")
  expect picked(tab) == ["Raise"]
  pick(tab, "Plates", "Cat")
  expect picked(tab) == ["Cut"] and saved(tab).relief.any(row => row.has(true))
  undo(tab)
  expect picked(tab) == ["Cut"] and not saved(tab).relief.any(row => row.has(true))
}
