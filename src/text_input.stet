// Sends a text on as it comes, and notices if its file is still being written.

must only panic explicitly

import io
import ./conveyor
import ./framing { Format }
import ./input_bytes { Input, Position }

const text_read = 1 << 18

// An input that's meant to be text. It has a `format` if it begins like a trace instead.
pub type TextInput { pub readonly input: Input, pub readonly format: Format?, start: Position }
  claim @start.used() == 0

pub fn TextInput.of(take opened: Input) -> TextInput {
  var input = opened
  (position, signature) = input.read_signature()

  var start = position
  start.put_back(signature)
  TextInput { input, format: framing.format_of(signature), start }
}

// Sends all of the text on the incoming belt. A text needn't mark its end, so only a file's size
// can show that it's still being written.
pub fn TextInput.send_text(self) {
  claim if succeeds { last Position.read returned 0 }

  // The size is looked at after the last read, and hasn't changed.
  claim after Position.read returned 0 { Input.has_changed_size called }
  claim if succeeds { last Input.has_changed_size returned false }

  var position = @start
  loop {
    var batch = conveyor.next_empty(:incoming)
    batch.grow_to(text_read)

    // No read goes across the file's old end. So the lines before it are all judged, and what has
    // been added isn't.
    old_end = @old_end_from(position)
    wanted = if old_end is :ahead(left) { min(left, text_read) } else { text_read }
    size = position.read(@input, edit batch.room(0, wanted))
    if (old_end is :reached or size == 0) and @input.has_changed_size() {
      fail io.Error { path: "the input", reason: :changed }
    }

    if size == 0 { return }

    batch.keep(size)
    conveyor.send(:incoming, batch)
  }
}

// Where the input ended when it was opened, as seen from a position in it.
type OldEnd = unknown | ahead(left: Int) | reached

fn TextInput.old_end_from(self, position: Position) -> OldEnd {
  size = @input.size_at_opening else return :unknown
  if size > position.used() { :ahead(size - position.used()) } else { :reached }
}
