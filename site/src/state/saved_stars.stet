// The best score in each round, which gives its stars. All the rounds share one key, so a score
// that's still to be saved is merged with whatever other windows have saved since.
import json
import storage
import ../rules/curve { Curve }
import ../rules/place { Puzzle }
import ../rules/progress { Progress }
import ./keys
import ./store

// This is only read, since a slot that has failed to save stops following the other windows.
live saved = storage.slot(keys.bests, Progress {})
var unsaved = Progress {}

pub live bests = @saved.value.merged_with(@unsaved)
pub live has_unsaved = @unsaved != Progress {}

pub fn record(puzzle: Puzzle, raced: Curve, real: Curve) { @unsaved.record(puzzle, raced, real) }

pub fn write_unsaved() {
  @saved.read_again()
  if @has_unsaved and store.write(keys.bests, json.encode(@bests)) { drop_unsaved() }
}

// This leaves just what's in the storage now.
pub fn drop_unsaved() {
  @unsaved = Progress {}
  @saved.read_again()
}
