import ./sheet { sample_sheet }

const room = Layout(2)

fn gallery_of(scores: [Int?]) -> Gallery {
  var gallery = Gallery()
  for evenness in scores { gallery.hang_next(evenness) }
  gallery
}

fn Gallery.hang_next(edit self, evenness: Int?, strength: i32 = 100, target: TargetStrength = 100) {
  number = (@prints.first()?.sheet.number else 0) + 1
  @hang(sample_sheet(number, evenness, strength: strength), 0, target, room.kept_place(), room)
}

test "the first of the most even sheets is kept, and never a blank one" {
  expect gallery_of([70, 85, none, 85, 80]).kept()?.sheet.number == 2
  expect gallery_of([none, none]).kept() is none
}

test "a chosen sheet stays on show, whatever comes after, until it's let go" {
  var gallery = gallery_of([70, 85])
  gallery.keep(1, room)
  for _ in 0..20 { gallery.hang_next(99) }
  expect gallery.kept()?.sheet.number == 1
  gallery.let_go()
  expect gallery.kept()?.sheet.number == 3
}

test "taking down the best starts the search afresh" {
  var gallery = gallery_of([70, 85])
  gallery.let_go()
  expect gallery.kept() is none
  gallery.hang_next(50)
  expect gallery.kept()?.sheet.number == 3
}

test "old sheets pile up on the last peg, and aren't held in memory" {
  gallery = gallery_of(List.filled(30, some(80)))
  expect gallery.prints.map(print => print.sheet.number) == [30, 29, 28, 27, 26, 25, 24, 23, 22, 21]
  expect gallery.wad_size() == 22
}

test "a sheet under three quarters of the target is pale, and is never the best" {
  (target, weakest) = each((100, i32(75)), (50, 38), (120, 90), (150, 113))
  var gallery = gallery_of([])
  gallery.hang_next(99, strength: weakest - 1, target: target)
  expect gallery.kept() is none
  gallery.hang_next(60, strength: weakest, target: target)
  gallery.hang_next(99, strength: weakest - 1, target: target)
  expect gallery.prints.map(print => print.is_pale) == [true, false, true]
  expect gallery.kept()?.sheet.number == 2
}

test "a sheet stays pale, or not, whatever the target becomes, and also when it's kept" {
  var gallery = gallery_of([])
  for target in [100, 50, 150] { gallery.hang_next(80, strength: 60, target: target) }
  expect gallery.prints.map(print => print.is_pale) == [true, false, true]
  gallery.keep(1, room)
  expect gallery.kept()?.is_pale == true
}
