// The page's state for the expedition.
import storage
import ./chance { new_seed }
import ./itinerary { itinerary }
import ./logbook { Logbook, Pick }
import ./saves
import ./trials

var first_seed = new_seed()

live saved = storage.slot("logbook", Logbook(@first_seed))
pub live book = @saved.value
pub live is_damaged = saves.is_damaged(@saved)
pub live outcrops = itinerary(@book.seed)

pub fn record(scene: Int, pick: Pick) {
  seed = @book.seed
  @saved.change(it => it.record(seed, scene, pick))
}

pub fn move_on() { @saved.change(it => it.move_on()) }

pub fn set_out_again() {
  seed = new_seed()
  @saved.change(it => it.set_out_again(seed))
}

pub fn start_over() {
  trials.erase()
  saves.erase(@saved, "logbook", Logbook(new_seed()))
}
