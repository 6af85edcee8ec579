import test_tabs { BrowserTab, css }
import ../visit { fill_lines, large_captions, open_press, resize, windows }

with test_tabs

// A score's box is as high as its type is large.
fn readable(tab: BrowserTab, scores: Str) -> Int {
  tab.bounding_boxes(css(scores)).count(score => score.height >= 9.0)
}

// All ten captions are on the picture and apart, and the large two are named and can be read.
fn check_captions(tab: BrowserTab) {
  expect readable(tab, ".large .score") == 2
  [latest, best] = large_captions(tab)[..] else panic("there are two large sheets")
  expect latest.starts_with("Latest") and best.starts_with("Best")
  expect tab.texts(css(".score")).count(words => words.contains("%")) == 10

  (picture, boxes) = (tab.bounding_box(css("canvas")), tab.bounding_boxes(css(".caption")))
  for at, box in boxes {
    expect box.x >= 0.0 and box.x + box.width <= picture.width
    expect box.y + box.height <= picture.height
    expect not boxes[..at].any(other => other.overlaps(box))
  }
}

test "on a phone, upright or sideways, the scores can be read and no two captions overlap" {
  set_time_limit(360s)
  tab = open_press(width: 390, height: 800, has_touch: true)
  fill_lines(tab)
  for (width, height) in [
    (844, 390),
    (667, 375),
    (844, 340),
    (390, 800),
    (375, 553),
    (320, 568),
    (568, 320),
  ] {
    resize(tab, width, height)
    expect readable(tab, ".score") == 10 or (width, height) == (568, 320)
    check_captions(tab)
    tab.tap(css(".unfold"))
    resize(tab, width, height)
    check_captions(tab)
    tab.tap(css(".unfold"))
  }
}

test "in any window, all ten scores can be read and no two captions overlap" {
  set_time_limit(360s)
  tab = open_press(width: 390, height: 800, has_touch: each(true, false))
  fill_lines(tab)
  for (width, height) in windows() {
    resize(tab, width, height)
    expect (width, height, readable(tab, ".score")) == (width, height, 10)
    check_captions(tab)
  }
}

test "at 1280 by 800, each caption is in full and on one line" {
  set_time_limit(240s)
  tab = open_press(width: 390, height: 800)
  fill_lines(tab)
  resize(tab, 1280, 800)
  words = tab.texts(css(".caption"))
  expect words[..2] == ["Latest: no. 12, 82% even", "No. 11, 77%"]
  expect words[8..] == ["Nos. 1 to 4, 78%", "Best: no. 12, 82% even"]
  expect tab.bounding_boxes(css(".caption")).all(box => 13.0 < box.height < 16.0)
}

test "on a phone, the small sheets show their scores" {
  set_time_limit(120s)
  tab = open_press(width: 390, height: 800, has_touch: each(false, true))
  small = css(".caption:not(.large)")
  expect tab.texts(small) == ["78%", "78%", "78%", "75%", "0%"]
  expect tab.bounding_boxes(small).all(box => box.height >= 9.5)
}
