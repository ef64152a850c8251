// Where the browser keeps a grove between visits.
import widgets/toasts
import ../keepsake
import ../world { World }

const grove_key = "banyan.grove"

var has_been_refused = false

// Returns none if no grove is kept, or if it can't be brought back.
pub fn bring_back() -> World? {
  restored = keepsake.world_from(try Storage.get(:local, grove_key))
  if restored is none { warn("Your last grove couldn't be brought back.") }
  restored
}

pub fn keep(world: World) {
  if Storage.set(:local, grove_key, keepsake.text_of(world)) or @has_been_refused { return }
  @has_been_refused = true
  warn("This browser can't keep your grove.")
}

fn warn(text: Str) { toasts.show(text, kind: :warning, duration: 10s) }
