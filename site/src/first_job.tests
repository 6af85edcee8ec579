// The first job in README.md, which has to go as it's shown there.
import test_tabs { BrowserTab, css }
import ./visit { click_on, open_press, pick, run_for }

with test_tabs

fn await_correct(tab: BrowserTab) {
  while tab.is_disabled("Correct") { run_for(tab, 1s) }
}

fn latest_score(tab: BrowserTab) -> Int? {
  tab.texts(css(".large .score"))[0].strip_suffix("% even")?.to_int()
}

fn latest_strength(tab: BrowserTab) -> Int? { tab.texts(css(".strengths .figure"))[0].to_int() }

test "the Cat on Grand starts out heavy, and five corrections make it more even" {
  set_time_limit(480s)
  tab = open_press(width: 1000, height: 600)
  pick(tab, "Plates", "Cat")
  expect not tab.is_checked("Apprentice")
  pick(tab, "Trains", "Grand: three rollers on the plate")
  tab.type("Speed", "16")
  expect tab.is_visible("10 sheets to go")
  await_correct(tab)
  expect latest_score(tab) is some(75..=80) and latest_strength(tab) is some(145..=155)
  expect tab.texts(css(".verdict"))[0].ends_with("is heavy.")
  for _ in 0..5 {
    click_on(tab, "Correct")
    expect tab.is_visible("10 sheets to go")
    await_correct(tab)
  }

  expect latest_score(tab) is some(84 | 85) and latest_strength(tab) is some(97..=103)
  expect tab.is_visible("All are within 5. The rest is up to the rollers.")
}
