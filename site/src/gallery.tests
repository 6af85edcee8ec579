import ./sheet { sample_sheet }

const room = Layout(2)

fn gallery_of(scores: [Int?]) -> Gallery {
  var gallery = Gallery()
  for evenness in scores { gallery.hang_next(evenness) }
  gallery
}

fn Gallery.hang_next(edit self, evenness: Int?) {
  number = (@prints.first()?.sheet.number else 0) + 1
  @hang(sample_sheet(number, evenness), 0, room.kept_place(), room)
}

test "the first of the most even sheets is kept, and never a blank one" {
  expect gallery_of([70, 85, none, 85, 80]).kept()?.sheet.number == 2
  expect gallery_of([none, none]).kept() is none
}

test "a chosen sheet stays on show, whatever comes after, until it's let go" {
  var gallery = gallery_of([70, 85])
  gallery.keep(1, room)
  for _ in 0..20 { gallery.hang_next(99) }
  expect gallery.kept()?.sheet.number == 1
  gallery.let_go()
  expect gallery.kept()?.sheet.number == 3
}

test "taking down the best starts the search afresh" {
  var gallery = gallery_of([70, 85])
  gallery.let_go()
  expect gallery.kept() is none
  gallery.hang_next(50)
  expect gallery.kept()?.sheet.number == 3
}

test "old sheets pile up on the last peg, and aren't held in memory" {
  gallery = gallery_of(List.filled(30, some(80)))
  expect gallery.prints.map(print => print.sheet.number) == [30, 29, 28, 27, 26, 25, 24, 23, 22, 21]
  expect gallery.wad_size() == 22
}
