// The expedition's progress, with a pebble for each scene.
import ../itinerary { scenes_per_station, station_of }
import ../logbook { Logbook }
import ../station { Station }
import ./swatch { Swatch }

pub view Trail(book: Logbook) {
  <ol class="trail" aria-label="Stations">
    for i, station in Station.all key i {
      is_here = not book.is_finished() and station_of(book.scene) == station
      <li aria-current={if is_here { "step" } else { none }}>
        <span class="pebbles">
          for scene in i * scenes_per_station..(i + 1) * scenes_per_station {
            if scene < book.scene {
              <Swatch color={book.picks[scene].color}/>
            } else {
              <span class="ahead" class.here={scene == book.scene}></span>
            }
          }
        </span>
        <span class="name">{station.title}</span>
      </li>
    }
  </ol>
}
