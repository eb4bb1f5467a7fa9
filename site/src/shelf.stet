// The own hillsides that the browser keeps. Each is stored under a key of its own, which spells its
// design. So it's listed once, and no tab ever writes over the others.
import json { Json }
import storage
import widgets/toasts
import ./hillside { Own }
import ./link
import ./rules/design { Design }
import ./rules/moves { Side }

const key_prefix = "hare-turns-white-hillside/"

pub data Listing { own: Own, listed_at: Moment, won_as: Side? = none }
Listing is Json { is_saved = true }

// This goes up at a write by any tab. The browser only tells of the others', so `write` counts too.
var times_written = 0
live other_tabs = storage.watch(key_prefix, on.outside_change: @times_written += 1)

// Keeps the listings up to date for a view. Reading them all is slow if there are many, so it's
// only done while that view is shown.
pub helper follow() {
  pub var listings = read_listings()

  task read_again {
    loop {
      seen = @times_written
      await until @times_written != seen
      @listings = read_listings()
    }
  }
}

// The oldest comes first. One that can't be read is passed over, and left in storage.
fn read_listings() -> List<Listing> {
  keys = Storage.keys(:local).filter(key => key.starts_with(key_prefix))
  keys.filter_map(key => stored_at(key)).sorted_by(listing => listing.listed_at)
}

// One that's listed already takes this name, and keeps its place and its win.
pub fn list(own: Own) {
  earlier = stored_at(key_of(own.design)) else Listing { own, listed_at: Clock.now() }
  store(
    Listing { ..earlier, own },
    "This browser wouldn't store the hillside, but you can play on.",
  )
}

// A win doesn't bring back a hillside that was deleted.
pub fn add_win(won_on: Design, side: Side) {
  listing = stored_at(key_of(won_on)) else return
  store(Listing { ..listing, won_as: side }, "This browser wouldn't store your win.")
}

pub fn delete(unwanted: Design) { _ = write(unwanted, none) }

fn store(listing: Listing, apology: Str) {
  if stored_at(key_of(listing.own.design)) == listing { return }
  if not write(listing.own.design, json.encode(listing)) {
    toasts.show(apology, kind: :warning, duration: 0s)
  }
}

fn write(design: Design, text: Text?) -> Bool {
  @times_written += 1
  Storage.set(:local, key_of(design), text)
}

fn stored_at(key: Str) -> Listing? {
  listing = try json.try_decode<Listing>(try Storage.get(:local, key))
  if key_of(listing.own.design) == key { listing } else { none }
}

fn key_of(design: Design) -> Text { key_prefix + link.spell_design(design).utf8_lossy() }
