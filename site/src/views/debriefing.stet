// What the player is told after the reveal.
import ../color { Pixel }
import ../light { Whiteness, fully_white }
import ../pebbles { Pebble }
import ../plate { Stone }
import ../survey { Survey }
import ../weather { Weather }
import ./gauge { Gauge, Legend }
import ./swatch { Swatch }

// `seen` has each stone's screen color at the slider's colored end.
pub view Debriefing(
  survey: Survey,
  picked: Stone,
  seen: List<Pixel>,
  sky: Weather,
  edit whiteness: Whiteness,
  on.choose: Weather,
) {
  (pick, verdict) = (survey.pick(picked), survey.verdict(picked))

  <h2>{verdict.title}</h2>
  <p>{verdict.meaning}</p>
  <div class="part">
    <p class="score" id="score">"Your eyes corrected " <strong>"{pick.correction}%"</strong></p>
    <Gauge
      correction={pick.correction}
      pebbles={[Pebble { score: pick.correction, color: pick.color }]}
    />
    <Legend/>
  </div>
  <div class="part">
    <p class="note">"The color on your screen, and then in white light"</p>
    <Comparison survey={survey} picked={picked} seen={seen}/>
  </div>
  <div class="part dimmer">
    <div class="segmented skies" role="group" aria-label="Sky">
      for weather in Weather.all {
        <button aria-pressed={weather == sky} on.click={on.choose(weather)}>{weather.title}</button>
      }
    </div>
    <input
      type="range"
      aria-label="White light"
      min="0"
      max={fully_white}
      step="5"
      value={edit @whiteness}
    />
    <p class="note ends"><span>"← Bring the colored light back"</span><span>"White"</span></p>
  </div>
}

// Away from the scene, a stone's screen color can be seen for what it is.
view Comparison(survey: Survey, picked: Stone, seen: List<Pixel>) {
  <ul class="comparison">
    for stone in survey.notable(picked) {
      specimen = survey.specimens[stone]
      <li>
        <Swatch color={seen[stone]}/>
        <span aria-hidden="true">"→"</span>
        <Swatch color={specimen.revealed}/>
        <div>
          <b>{survey.name_of(stone, picked)}</b>
          <p class="note">
            "Saturation {seen[stone].saturation()}% → {specimen.revealed.saturation()}%"
          </p>
        </div>
      </li>
    }
  </ul>
}
