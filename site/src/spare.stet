// Keeps a spare copy of each slot's text, and puts it back after a crash. A browser may hold a
// slot's saves in memory for minutes, but has a stored file on disk at once.
//
// A slot in the area :unsent has such a copy too, but doesn't say when that couldn't be written,
// and doesn't see what was saved in :local.
import browser
import page
import storage
import ./slots

// This leaves time to say so, within the five seconds that a crash may take.
const longest_wait = 4s

// The keys of the slots that are still being put back, and of those whose copy has failed.
var loading = Set.of(slots.all)
var without_copy = Set<Text>()

// Until this is false, what a crash took may not be back, so nothing may change a slot.
pub live is_loading = not @loading.is_empty()

// Whether a crash could lose what some slot has saved.
pub live is_copy_missing = not @without_copy.is_empty()

// This draws nothing. It keeps the copies for as long as it's on the page.
pub view Copies() {
  for slot in slots.all { <Copy slot={slot}/> }
}

view Copy(slot: Text) {
  // This never saves, so it hears every save, from this tab or another.
  live _heard = storage.slot(slot, Text(""), from_text: as_found, on.outside_change: write_copy())

  task load {
    found = await put_back(slot)
    _ = @loading.swap_remove(slot)
    match found {
      :current => {}
      :behind => write_copy()
      :unread => @without_copy.add(slot)
    }
  }

  action write_copy() {
    restart if running

    if await write(slot) { _ = @without_copy.swap_remove(slot) } else { @without_copy.add(slot) }
  }

  task report_delay {
    run while write_copy.running

    await sleep(longest_wait)
    @without_copy.add(slot)
  }
}

fn as_found(text: Str) -> Text? { Text(text) }

// Each copy has a higher number than the last. That's the file's name, and is also stored beside
// the text, where a crash sets both back together.
fn number_key(key: Str) -> Text { "{key} number" }

fn stored_number(key: Str) -> Int { Storage.get(:local, number_key(key))?.to_int() else 0 }

fn write(key: Str) -> Bool {
  text = Storage.get(:local, key) else return true

  // The clock keeps it above the number of a copy that couldn't be read.
  number = "{max(stored_number(key) + 1, Clock.now().ms())}"
  Storage.set(:local, number_key(key), number) and await Storage.set_file(key, File([text], number))
}

// A copy that's `unread` may have something that the slot still lacks.
type Found = current | behind | unread

fn put_back(key: Str) -> Found {
  file = match await Storage.get_file(key) {
    :found(it) => it
    :missing => return :behind
    :failed(_) => return :unread
  }

  number = Files.name(file).to_int() else return :unread
  if number > stored_number(key) {
    text = await Files.read_text(file) else return :unread

    // Another tab may have put it back meanwhile, and gone on from there.
    if number > stored_number(key) and not Storage.set(:local, key, text) { return :unread }
  }

  if number == stored_number(key) { :current } else { :behind }
}
