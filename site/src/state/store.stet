// Reads and writes the browser's storage, which may be full or blocked. A text is held here until
// the browser takes it, so this window can go on using it, and it's tried again with each save.

// A text that's still to be written, and the one that it's to replace.
data Held { text: Text, replaces: Text? }

data Written { text: Text, at: Moment }

var held = Map<Text, Held>()
var written = Map<Text, Written>()

pub live has_unsaved = not @held.is_empty()

pub fn text_at(key: Str) -> Text? {
  if @held.get(key) is some(waiting) { waiting.text } else { Storage.get(:local, key) }
}

pub fn hold(key: Str, text: Str) {
  @held[key] = Held { text, replaces: Storage.get(:local, key) }
}

// A text is dropped if another window has saved under its key since, which is the later change.
pub fn write_held() {
  for key, waiting in replace(edit @held, Map()) {
    if Storage.get(:local, key) != waiting.replaces { continue }
    if not write(key, waiting.text) { @held[key] = waiting }
  }
}

pub fn drop_held_except(spared: Str) { @held.retain((key, _) => key == spared) }

// Returns false if the browser wouldn't take it.
pub fn write(key: Str, text: Str) -> Bool {
  @written[key] = Written { text, at: Clock.now() }
  Storage.set(:local, key, text)
}

// The keys that this window has written within this time, and that nobody has saved over. No write
// is listed twice.
pub fn take_recent_writes(within: Duration) -> List<Text> {
  recent = replace(edit @written, Map()).filter((key, last) => {
    Clock.now() - last.at < within and Storage.get(:local, key) == last.text
  })

  recent.keys()
}
