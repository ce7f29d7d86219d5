// One scene, from the first look to the end of its reveal.
import browser
import ../compose { Outcrop }
import ../light { fully_white }
import ../logbook { Pick }
import ../weather { Weather }
import ./briefing { Briefing }
import ./debriefing { Debriefing }
import ./easel { Easel, Lamp, easel }
import ./playthrough { playthrough }
import ./stones { Markers, Targets }

// `scene` counts from 0, and `finish` is the label of the button that leaves the last one.
// `damage_notice` goes at the top of the panel.
pub view Fieldwork(
  outcrop: Outcrop,
  scene: Int,
  scene_count: Int,
  finish: Str,
  pick: Pick?,
  is_current: Bool,
  damage_notice: Str? = none,
  on.pick: Pick,
  on.next,
) {
  var lamp = Lamp { sky: outcrop.weather }
  live picture = easel(outcrop, @lamp)
  live play = playthrough(outcrop.weather, pick?.stone, @picture, on.relight: @lamp = value)

  // Where the sky can't be seen, naming it before the pick would hand that cue back.
  live (sky_name, light_description) = if outcrop.station.has(:sky) or pick is not none {
    (outcrop.weather.title, @lamp.sky.description)
  } else {
    ("Unknown sky", "a sun and a sky that you can't see")
  }

  fn choose_sky(weather: Weather) {
    claim never uses Storage

    @lamp = Lamp { sky: weather }
  }

  <section class="fieldwork" hidden={not is_current}>
    <Easel easel={@picture} description="A heap of stones under {@light_description}">
      view overlay(survey) {
        match @play.stage {
          :picking => if is_current {
            <Targets survey={survey} on.pick={on.pick(survey.pick(value))}/>
          }
          :revealing(stone) | :revealed(stone, _) => <Markers
            survey={survey}
            picked={stone}
            is_revealed={@play.stage is :revealed(_, _)}
          />
        }
      }
    </Easel>
    if is_current and @picture.loading is not :failed(_) {
      <div class="panel">
        if damage_notice is some(text) { <p class="damage" role="alert">{text}</p> }
        <p class="eyebrow">"Scene {scene + 1} of {scene_count} · {@sky_name}"</p>
        match @play.stage {
          :picking => <Briefing station={outcrop.station} light_description={@light_description}/>
          :revealing(_) => {
            <h2 role="status">"Turning the light white…"</h2>
            <p>"Keep your eye on your stone. Nothing is changing but the sun and the sky."</p>
            <progress aria-label="White light" max={fully_white} value={@lamp.whiteness}></progress>
          }
          :revealed(stone, survey) => {
            <Debriefing
              survey={survey}
              picked={stone}
              seen={@picture.seen}
              sky={@lamp.sky}
              whiteness={edit @lamp.whiteness}
              on.choose={choose_sky(value)}
            />
            <Onward on.click={on.next()}>
              if scene + 1 == scene_count { {finish} } else { "Next scene" }
            </Onward>
          }
        }
      </div>
    }
  </section>
}

view Onward(children: view(), ...button) {
  <div class="onward">
    // In a short window, `autofocus` would scroll the answer out of sight.
    <button
      class="primary"
      aria-describedby="score"
      on.mount={element.focus(prevent_scroll: true)}
      ...
    >
      children()
    </button>
  </div>
}
