// Which stripe's key is being looked at, so that the picture can mark its dabber and its band.
import ./dabbers { Stripe }

var pointed: Stripe? = none
var focused: Stripe? = none

pub live stripe = if @pointed is none { @focused } else { @pointed }

pub fn point_at(key: Stripe?) { @pointed = key }

// A mouse that was left on another key gives way, until it moves.
pub fn focus_on(key: Stripe) { (@pointed, @focused) = (none, key) }

pub fn blur() { @focused = none }

pub fn clear() { (@pointed, @focused) = (none, none) }
