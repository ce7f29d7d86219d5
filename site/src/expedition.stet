// The page's state.
import storage
import ./itinerary { itinerary }
import ./logbook { Logbook, Pick }

var first_seed = new_seed()

live saved = storage.slot("logbook", Logbook(@first_seed))
pub live book = @saved.value

// This lasts until the next save. A page that was already open has its own copy, and loses nothing.
pub live is_damaged = @saved.is_unreadable and @saved.found is none
pub live outcrops = itinerary(@book.seed)

fn new_seed() -> u32 { u32(Random.below(4_000_000_000)) }

pub fn record(scene: Int, pick: Pick) {
  seed = @book.seed
  @saved.change(it => it.record(seed, scene, pick))
}

pub fn move_on() { @saved.change(it => it.move_on()) }

pub fn set_out_again() {
  seed = new_seed()
  @saved.change(it => it.set_out_again(seed))
}

pub fn start_over() { @saved.set(Logbook(new_seed())) }
