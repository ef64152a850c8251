// Where the browser keeps a grove between visits. Only the page that last opened it, which is the
// keeper, may save it here.
import page
import widgets/toasts
import ../keepsake
import ../world { World }

const grove_key = "banyan.grove"

// The keeper's name has a key of its own, so that a routine save can't undo another tab's takeover.
const keeper_key = "banyan.keeper"

data Contents { keeper: Text?, grove: Text? }

// Until this page has put its name in the storage, it goes by what it `found` there.
type Standing =
  | opening(found: Contents)  // It hasn't yet tried to save.
  | unnamed(found: Contents)  // The browser has refused even its name.
  | saved
  | unsaved      // The browser refused its latest save.
  | out_of_date  // Another page has opened the grove since, so this one stands still.

var name = page.uuid()
var standing = Standing.saved
var has_told_of_refusal = false

pub live is_out_of_date = @standing == :out_of_date

// Makes this page the keeper. Returns none if no grove is kept, or if it can't be brought back.
pub fn bring_back() -> World? {
  kept = contents()
  @standing = :opening(kept)
  restored = keepsake.world_from(try kept.grove)
  if restored is none { warn("Your last grove couldn't be brought back.") }
  restored
}

pub fn keep(world: World) {
  // A page that's out of date writes nothing.
  claim before Storage.set(_, _, _) { last is_keeper() returned true }

  if @is_out_of_date { return }
  if not is_keeper() { return give_way() }
  @standing = save(world)
  if was_refused() { tell_of_refusal() }
}

// Whether no other page has opened or kept the grove since this one opened it. Once the storage has
// been cleared, there's nothing to lose.
fn is_keeper() -> Bool {
  if @standing is :opening(found) | :unnamed(found) {
    return contents() == found or contents().grove is none
  }

  keeper = Storage.get(:local, keeper_key)
  keeper is none or keeper == @name
}

fn contents() -> Contents {
  Contents { keeper: Storage.get(:local, keeper_key), grove: Storage.get(:local, grove_key) }
}

// A grove that couldn't be kept is only in this page, so it plays on.
fn give_way() {
  if not was_refused() { @standing = :out_of_date }
}

// Writes this page's name and then its grove, and returns how far that got.
fn save(world: World) -> Standing {
  is_named = Storage.get(:local, keeper_key) == @name or Storage.set(:local, keeper_key, @name)
  if not is_named and @standing is :opening(found) | :unnamed(found) { return :unnamed(found) }
  is_saved = is_named and Storage.set(:local, grove_key, keepsake.text_of(world))
  if is_saved { :saved } else { :unsaved }
}

fn was_refused() -> Bool { @standing is :unnamed(_) | :unsaved }

fn tell_of_refusal() {
  if @has_told_of_refusal { return }
  @has_told_of_refusal = true
  warn("This browser can't keep your grove.")
}

fn warn(text: Str) { toasts.show(text, kind: :warning, duration: 10s) }
