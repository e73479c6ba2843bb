// A slot would write over a save that it can't read, which another version of the page may still
// read. These two decide when that may happen. Each takes the slot, and the key that it's kept
// under.
import json { Json }
import storage
import widgets/toasts

// It's false while the slot's save can't be read.
pub fn may_write<T: Json + Copy + Owned>(slot: storage.slot<T>, key: Str) -> Bool {
  // A tab that was frozen misses what another one wrote.
  if Storage.get(:local, key) is some(text) and json.try_decode<T>(text) is none {
    slot.read_again()
  }

  not slot.is_unreadable
}

// Puts the value in place of an unreadable save. If that has since been mended, it's loaded
// instead.
pub fn replace_unreadable<T: Json + Copy + Owned>(slot: storage.slot<T>, key: Str, value: T) {
  slot.read_again()
  if not slot.is_unreadable { return }

  // The slot's own `set` writes nothing if it already has that value, as it does on the first day.
  if Storage.set(:local, key, json.encode(value)) {
    slot.read_again()
  } else {
    toasts.show("That couldn't be saved on this device, so nothing was replaced.", kind: :warning)
  }
}
