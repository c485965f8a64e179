// Keeps enough of the memory limit free to answer, erase and sweep.
//
// The store stops adding data at 75% of the limit. From about 85%, the runtime stops a batch of
// removals, and from 94% any request. slow/memory.py tries the room in between.
import serving

// Data that filled the memory can take a few percent more once it has been read back.
const max_percent_to_start = 82

pub fn has_room_to_start() -> Bool { not serving.lasts_past(max_percent_to_start, pages: 0) }
