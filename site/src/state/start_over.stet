// Start over forgets all the work, in every window of this browser. It takes three steps.
//
// 1. The window where it's asked for erases the saved work, and tells the others. It adds one to a
//    count in the storage, or if there's no room for that, it posts a message.
// 2. Each window finds out, and drops the work that it hasn't saved. It hears the count change or
//    gets the message, or at the latest it looks at the count before its next save.
// 3. Once the event in which it found out is over, each window drops the work that it's showing.
import browser
import storage
import widgets/dialog
import ./game
import ./keys
import ./saved_stars
import ./store
import ./workshop

// One window's changes to the storage reach the others well within this time.
const crossing_time = 1s

// The count as of this window's work. If the stored one differs, that work has been forgotten.
var known_count = stored_count()

// Step 2 adds one to this, which sets off step 3.
var fresh_starts = 0

// This slot is never read or written. It's here to hear other windows change the count.
live count_listener = storage.slot(keys.start_over_count, 0, on.outside_change: check_count())

// A browser that blocks the storage may refuse the channel too. A page that misses a message while
// it's behind Back is loaded afresh.
var channel: BroadcastChannel? = BroadcastChannel("restarts") catch _ { none }

fn stored_count() -> Int { Storage.get(:local, keys.start_over_count)?.to_int() else 0 }

fn saved_work_keys() -> List<Text> { Storage.keys(:local).filter(key => keys.is_work(key)) }

// Removing a key works even when the storage is full.
fn erase(key: Str) { _ = Storage.set(:local, key, none) }

pub action ask() {
  skip if running

  detail = "This forgets every sketch, race and star in this browser, and the workshop's draft. It can't be undone."
  if await dialog.confirm(
    "Start over?",
    detail: detail,
    accept: "Forget it all",
    is_destructive: true,
  ) {
    forget_all_work()
  }
}

// Step 1.
fn forget_all_work() {
  for key in saved_work_keys() { erase(key) }
  is_counted = Storage.set(:local, keys.start_over_count, "{stored_count() +% 1}")
  if not is_counted and @channel is some(it) { it.post_message(none) }
  wait_for_erasing.stop()
  start_afresh()
}

// Finds out from the count.
pub fn check_count() {
  if stored_count() != @known_count { start_afresh() }
}

// Finds out from a message.
task follow_messages {
  opened = @channel else return
  loop {
    _ = await opened.next_message()
    start_afresh()
    if not saved_work_keys().is_empty() { wait_for_erasing() }
  }
}

// A message can overtake the erasing that it tells of, and then old work has just been read again.
action wait_for_erasing() {
  skip if running

  while not saved_work_keys().is_empty() { await Window.wait_for(["storage"]) }
  start_afresh()
}

// Step 2.
fn start_afresh() {
  @fresh_starts += 1

  // The window that started over can't have erased a save that was still on its way.
  for key in store.take_recent_writes(crossing_time) {
    if keys.is_work(key) { erase(key) }
  }

  // The unit outlasts a Start over, which may well have made room for it.
  store.drop_held_except(keys.unit)
  store.write_held()
  saved_stars.drop_unsaved()
}

// Step 3. The event in which a window finds out may go on to save more of its old work. So it's a
// task that takes up the new count, and until then each save is dropped as the first was.
task drop_shown_work {
  run while @fresh_starts > 0
  restart on @fresh_starts

  @known_count = stored_count()
  game.load_attempt()
  workshop.load_draft()
}
