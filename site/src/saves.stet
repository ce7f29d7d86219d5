// What the expedition and the trials both do with their saves. Each makes its own slot, since the
// compiler only guards a key that's written out there.
import json { Json }
import storage

// This lasts until the next save. A page that was already open has its own copy, and loses nothing.
pub fn is_damaged<T: Json + Copy + Owned>(slot: storage.slot<T>) -> Bool {
  slot.is_unreadable and slot.found is none
}

// Puts `fresh` in place of what's saved under the slot's `key`, readable or not, and removes the
// copies that the slot keeps of any text that it couldn't read in full. Just setting the slot
// doesn't do that, and may even make such a copy.
pub fn erase<T: Json + Copy + Owned>(slot: storage.slot<T>, key: Str, fresh: T) {
  for suffix in ["", ".unread", ".replaced"] { _ = Storage.set(:local, "{key}{suffix}", none) }
  slot.set(fresh)
}
