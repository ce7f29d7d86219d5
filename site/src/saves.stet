// Removes what's saved under `key`, readable or not, and the copies that its slot keeps of any text
// that it couldn't read in full. Setting the slot doesn't do that, and may even make such a copy.
pub fn erase_save(key: Str) {
  for suffix in ["", ".unread", ".replaced"] { _ = Storage.set(:local, "{key}{suffix}", none) }
}
