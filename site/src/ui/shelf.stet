// Where the browser keeps a grove between visits. Each tab grows its own copy, and only the tab
// that was last used, which is the keeper, puts its copy here.
import page
import widgets/toasts
import ../keepsake
import ../world { World }

const grove_key = "banyan.grove"

// The keeper's name has a key of its own, so that a routine save can't undo another tab's takeover.
const keeper_key = "banyan.keeper"

var name = page.uuid()

// The keeper as this tab last left it. That's this tab, unless the storage was too full for its
// name.
var known_keeper: Text? = none
var has_been_refused = false

// Returns none if no grove is kept, or if it can't be brought back.
pub fn bring_back() -> World? {
  restored = keepsake.world_from(try Storage.get(:local, grove_key))
  if restored is none { warn("Your last grove couldn't be brought back.") }
  restored
}

// Whether no other tab has taken over since this one did.
pub fn is_keeper() -> Bool {
  keeper = Storage.get(:local, keeper_key)
  keeper is none or keeper == @known_keeper
}

// This tab becomes the keeper, if it wasn't.
pub fn keep(world: World) {
  // A page that's out of date writes nothing.
  claim before Storage.set(_, _, _) { last is_keeper() returned true }

  keeper = Storage.get(:local, keeper_key)
  is_named = keeper == @name or Storage.set(:local, keeper_key, @name)
  @known_keeper = if is_named { @name } else { keeper }

  if Storage.set(:local, grove_key, keepsake.text_of(world)) or @has_been_refused { return }
  @has_been_refused = true
  warn("This browser can't keep your grove.")
}

fn warn(text: Str) { toasts.show(text, kind: :warning, duration: 10s) }
