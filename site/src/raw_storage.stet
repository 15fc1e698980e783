// What's really in the browser's storage. A slot can't be asked that, since it goes on showing a
// value that it failed to save, and may not yet have heard of another tab's save.
import json { Json }
import page { Storage }

// What a slot with this key would hold after a reload. It's none if nothing readable is there.
pub fn read<T: Json + Owned>(key: Str) -> T? { json.try_decode<T>(try text_of(key)) }

pub fn text_of(key: Str) -> Text? { Storage.get(:local, key) }

pub fn put_back(key: Str, text: Str?) { _ = Storage.set(:local, key, text) }

// Ask this after a save has failed. Full storage has something in it, and blocked storage hasn't.
pub fn seems_blocked() -> Bool { Storage.keys(:local).is_empty() }
