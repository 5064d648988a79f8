// Guesses which slots of a table a chase is about to read, so that they can be prefetched.
//
// Each node of a linked list can only be looked up once the one before it has been, so a walk would
// wait for memory at every node. But it usually reads the slots in the same order as the last walk
// of that list. The trail has the latest slots in order, and some of them are landmarks, which say
// where in the trail they were last passed. A wrong guess only costs time.

must not panic

const length = 1 << 18
const landmark_bits = 14

// One slot in 2^5 is a landmark.
const spacing_bits = 5

// Following this many nodes takes about as long as a read that misses the cache.
const lead = 32

// `lag` is how far before `end` this part of the list was last walked.
pub data Cursor { end: u32 = 0, lag: u32 = 0 }

// A list of zeros takes no memory until it's written, so a trace without chases doesn't pay for it.
pub type Trail {
  pub cursor: Cursor,
  slots: List<u32> where it.size == length,
  landmarks: Box<[u32; 1 << landmark_bits]>,
}

pub fn Trail.new() -> Trail {
  Trail {
    cursor: Cursor {},
    slots: List.filled(length, u32(0)),
    landmarks: Box.of([u32(0); 1 << landmark_bits]),
  }
}

// Notes that this slot is being read, and returns one that's likely to be read soon.
pub inline fn Trail.pass(edit self, edit cursor: Cursor, slot: u32) -> u32 {
  @slots[cursor.end % length] = slot
  landmark = (slot *% 0x9e37_79b9) >> (32 - landmark_bits - spacing_bits)
  if landmark < 1 << landmark_bits {
    cursor.lag = cursor.end -% replace(edit @landmarks[landmark], cursor.end)
  }

  soon = @slots[(cursor.end -% cursor.lag +% lead) % length]
  cursor.end = cursor.end +% 1
  soon
}

test "on a second walk, most slots are named before they're read" {
  var trail = Trail.new(), cursor = Cursor {}
  walk = List.filled_by(2000, index => u32(4 * (index * 977 % 2000)))
  for slot in walk { _ = trail.pass(edit cursor, slot) }

  named = walk.map(slot => trail.pass(edit cursor, slot))
  expect named[200..walk.size - lead] == walk[200 + lead..]
}
