// What's needed after a save has failed. A slot then keeps to its own value, so it neither shows
// nor changes what another window has saved since.
import json { Json }
import storage

// What's on the device, whichever window saved it. This is none if nothing there can be read.
pub fn on_device<T: Owned>(key: Str, from_text: fn(Str) -> T?) -> T? {
  from_text(try Storage.get(:local, key))
}

// There may be room by now for a best that couldn't be saved. Setting the slot replaces what's on
// the device, so `better` is given this window's best and the device's, and says what to keep.
pub fn retry_best<T: Json + Copy + Owned>(
  slot: storage.slot<T>,
  key: Str,
  from_text: fn(Str) -> T?,
  better: fn(T, T?) -> T,
) {
  if slot.has_failed { slot.set(better(slot.value, on_device(key, from_text))) }
}
