// The progress of an expedition or a trial, with a waypoint for each scene.
import ../itinerary { scenes_per_station, station_of }
import ../logbook { Logbook, Pick }
import ../plan { round_count, scenes_per_round }
import ../station { Station }
import ../trial { Trial }
import ../trials
import ./swatch { Swatch }

pub view Trail(book: Logbook) {
  <ol class="trail" aria-label="Stations">
    for i, station in Station.all key i {
      is_here = not book.is_finished() and station_of(book.scene) == station
      <li aria-current={if is_here { "step" } else { none }}>
        <span class="waypoints">
          for scene in i * scenes_per_station..(i + 1) * scenes_per_station {
            <Waypoint scene={scene} current={book.scene} picks={book.picks}/>
          }
        </span>
        <span class="name">{station.title}</span>
      </li>
    }
  </ol>
}

// Its button is up here so that it's at hand all through a scene, even one that won't load.
pub view TrialTrail(trial: Trial) {
  <div class="trail trial">
    <div class="progress">
      <span class="rounds">
        for round in 0..round_count {
          <span class="waypoints">
            for scene in round * scenes_per_round..(round + 1) * scenes_per_round {
              <Waypoint scene={scene} current={trial.scene} picks={trial.picks}/>
            }
          </span>
        }
      </span>
      <span class="name">"Trial of {trial.cue.phrase()}"</span>
    </div>
    <button class="small" on.click={trials.close()}>"Back to report"</button>
  </div>
}

// Once its scene is behind the player, it has the color of the stone that they picked.
view Waypoint(scene: Int, current: Int, picks: List<Pick>) {
  if scene < current {
    <Swatch color={picks[scene].color}/>
  } else {
    <span class="ahead" class.here={scene == current}></span>
  }
}
