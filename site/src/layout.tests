import ./stage

test "everything is in view, whatever the shape of the window" {
  room = Layout(each(0.3, 0.57, 1.0, 1.1, 1.8, 4.0))
  sheets = List.filled_by(last_peg + 1, age => room.place(age)) + [room.kept_place()]
  corners = sheets.flat_map(sheet => [
    sheet.center - sheet.across - sheet.down,
    sheet.center + sheet.across + sheet.down,
  ])
  others = [
    room.block - room.block_half_size(),
    room.rag + room.rag_half_size(),
    stage.dabber_foot(5),
    stage.plate_axle,
  ]
  for at in corners + others {
    seen = room.to_picture(at)
    expect 0 < seen.x < 1 and 0 < seen.y < 1
  }
}
