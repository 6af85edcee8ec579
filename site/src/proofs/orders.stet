// What particular orders promise. Nothing calls these. Each only applies an order, so its claim is
// proved of all that Order.apply does with that one.
part of orders

// Resizing a roller never breaks a touch, and moves no other.
pub fn resizing_keeps_touches(edit world: World, rows: Rows) {
  claim if (old world).hand.picked is some(roller) {
    train.is_refitted_in_touch(
      (old world).shop.press.train.mounts,
      world.shop.press.train.mounts,
      roller,
    )
  }

  Order.resize_roller(rows).apply(edit world)
}

// Turning a key or the target moves no ink, but for any that the apprentice cuts off as he goes.
pub fn the_desk_moves_no_ink(edit world: World, order: Order) {
  proved require order is :set_key(..) | :set_target(_) | :correct
  claim if (old world).apprentice.recutting is none {
    identical(world.shop.press, (old world).shop.press)
  }

  order.apply(edit world)
}

// Fresh ink changes no sheet. It leaves the setup alone, but for any picture that the apprentice
// finishes as he goes, and gives Undo and the browser nothing.
pub fn fresh_ink_changes_only_ink(edit world: World) {
  claim world.shop.press.sheet == (old world).shop.press.sheet
  claim identical(world.gallery, (old world).gallery)
  claim identical(world.leaving, (old world).leaving)
  claim (old world).apprentice.recutting is not none or world.shop.has_setup_of((old world).shop)
  claim (old world).apprentice.is_working or identical(world.history, (old world).history)

  Order.fresh_ink.apply(edit world)
}

// After a wash, Correct waits for thirty whole sheets.
pub fn a_wash_starts_the_long_wait(edit world: World) {
  claim world.shop.wait.awaits_thirty_sheets(world.shop.printed, world.shop.press)

  Order.wash_up.apply(edit world)
}

// Undo puts no ink back, and sends the apprentice away.
pub fn undo_adds_no_ink(edit world: World) {
  claim world.shop.press.dabbed == (old world).shop.press.dabbed
  claim if (old world).history.can_undo() { not world.apprentice.is_working }

  Order.undo.apply(edit world)
}
