// Where the manager's work is kept. Only :unsent outlasts a browser that's killed, but the page's
// first versions saved in :local.
import page { StorageArea }

// Moves over what's saved under this key, and returns the area that has it.
pub fn area_for(key: Str) -> StorageArea {
  if Storage.get(:unsent, key) is not none { return :unsent }
  text = Storage.get(:local, key) else return :unsent

  // It stays where it is while there's no room for a second copy.
  if not Storage.set(:unsent, key, text) { return :local }
  _ = Storage.set(:local, key, none)
  :unsent
}
