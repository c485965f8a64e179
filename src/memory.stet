// Keeps enough of the memory limit free to answer, erase and sweep.
//
// The store stops adding data at 75% of the limit. From about 85%, the runtime stops a batch of
// removals, and from 94% any request. slow/memory.py tries the room in between.
import error
import serving

// A store that's full still replaces a row by one that's no larger, though its indexes then grow.
const max_percent_to_save = 80

// This is higher, since data can take a little more once it has been read back.
const max_percent_to_start = 82

pub fn has_room_to_save() -> Bool { not serving.lasts_past(max_percent_to_save, pages: 0) }

pub fn has_room_to_start() -> Bool { not serving.lasts_past(max_percent_to_start, pages: 0) }

pub fn full() -> error.Error { error.new(507, "memory is full, so nothing was saved") }
