// What the player is told before they pick.
import icons { Icon }
import ../station { Cue, Station }

pub view Briefing(station: Station, light_description: Str) {
  <h2>"Which stone is truly gray?"</h2>
  <p>"They're lit by {light_description}. Pick the one that would be gray in white light."</p>
  <div class="station">
    <h3>{station.title}</h3>
    <p>{station.story}</p>
    <ul class="cues" aria-label="Cues">
      for cue in Cue.all {
        if station.has(cue) {
          <li><Icon name={icons.eye}/>{cue.title}</li>
        } else {
          <li class="gone"><Icon name={icons.eye_off}/>"No {cue.title.lower_ascii()}"</li>
        }
      }
    </ul>
  </div>
  <p class="hint">
    "Beware the stone that's grayest on your screen. In this light, gray paint doesn't come out gray."
  </p>
}
