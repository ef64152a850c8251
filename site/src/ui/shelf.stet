// Where the browser keeps a grove between visits. Only the page that last opened it, which is the
// keeper, may save it here.
import page
import widgets/toasts
import ../keepsake
import ../world { World }

const grove_key = "banyan.grove"

// The keeper's name has a key of its own, so that a routine save can't undo another tab's takeover.
const keeper_key = "banyan.keeper"

data Contents { keeper: Text?, grove: Text? }

var name = page.uuid()

// What was here when this page opened the grove, until it has put its name here. That's at once,
// unless the storage is full.
var found: Contents? = none

// Whether the browser refused this page's latest save, and whether it has ever refused one.
var is_refused = false
var has_been_refused = false

// Whether another page has opened the grove since, so that this one has to stand still.
pub var is_out_of_date = false

// Makes this page the keeper. Returns none if no grove is kept, or if it can't be brought back.
pub fn bring_back() -> World? {
  kept = contents()
  @found = kept
  @is_out_of_date = false
  restored = keepsake.world_from(try kept.grove)
  if restored is none { warn("Your last grove couldn't be brought back.") }
  restored
}

fn contents() -> Contents {
  Contents { keeper: Storage.get(:local, keeper_key), grove: Storage.get(:local, grove_key) }
}

// Whether no other page has opened or kept the grove since this one opened it. Once the storage has
// been cleared, there's nothing to lose.
fn is_keeper() -> Bool {
  if @found is some(found) { return contents() == found or contents().grove is none }
  keeper = Storage.get(:local, keeper_key)
  keeper is none or keeper == @name
}

pub fn keep(world: World) {
  // A page that's out of date writes nothing.
  claim before Storage.set(_, _, _) { last is_keeper() returned true }

  if @is_out_of_date { return }
  if not is_keeper() {
    // A grove that couldn't be kept is only in this page, so it plays on.
    @is_out_of_date = not @is_refused
    return
  }

  is_named = Storage.get(:local, keeper_key) == @name or Storage.set(:local, keeper_key, @name)
  if is_named { @found = none }
  @is_refused = not (is_named and Storage.set(:local, grove_key, keepsake.text_of(world)))
  if not @is_refused or @has_been_refused { return }
  @has_been_refused = true
  warn("This browser can't keep your grove.")
}

fn warn(text: Str) { toasts.show(text, kind: :warning, duration: 10s) }
