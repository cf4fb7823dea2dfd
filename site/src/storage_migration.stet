// Older versions of the page kept the yard in the browser's :local area, which can lose its
// last minute. This moves it to :unsent.
import json
import storage
import ./rules/yard { Yard }

// No version can read this as a yard, so a tab that's still on an older one warns, where it would
// otherwise go on with a yard of its own. Stet also refuses that tab's saves, if a slot wrote this.
const moved = "moved"

live old_text = storage.slot(
  "yard",
  Text(moved),
  from_text: read_as_is,
  to_text: write_as_is,
  shows_notice: false,
)

fn read_as_is(text: Str) -> Text? { text }
fn write_as_is(text: Text) -> Text { text }

// The yard to show while :unsent has none. If storage is full, that's the one that couldn't move.
pub live unmoved_yard = json.try_decode<Yard>(@old_text.value) else Yard()

// The text is moved as it stands, so a damaged yard is still warned of. If a crash has taken a
// later yard, that comes back over this one.
task move_yard {
  if Storage.get(:unsent, "yard") is not none { return }
  if @old_text.value == moved or Storage.set(:unsent, "yard", @old_text.value) {
    @old_text.set(moved)
  }
}
