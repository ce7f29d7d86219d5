// What's laid over the picture. Until the reveal it's all black, since a white line beside a stone
// would be one more cue.
import ../darkroom
import ../outline { Outline }
import ../plate { Stone, stone_count }
import ../survey { Survey }

pub view Targets(survey: Survey, on.pick: Stone) {
  <svg
    viewBox="0 0 {darkroom.width} {darkroom.height}"
    role="group"
    aria-label="Pick a stone"
    tabindex="-1"
    autofocus
  >
    for stone in 0..stone_count {
      shape = points(survey.specimens[stone].outline)
      <polygon
        class="target"
        points={shape}
        role="button"
        tabindex="0"
        aria-label="Stone {stone + 1}"
        on.click={on.pick(stone)}
        on.keydown.enter={on.pick(stone)}
        on.keydown.space.prevent={on.pick(stone)}
      />
      <polygon class="ring" points={shape}/>
    }
  </svg>
}

pub view Markers(survey: Survey, picked: Stone, is_revealed: Bool) {
  <svg viewBox="0 0 {darkroom.width} {darkroom.height}" aria-hidden="true">
    <polygon class="ring picked" points={points(survey.specimens[picked].outline)}/>
    if is_revealed {
      <polygon class="answer" points={points(survey.specimens[survey.answer].outline)}/>
    }
  </svg>
  if is_revealed {
    for stone in survey.notable(picked) {
      spot = survey.specimens[stone].outline.tag
      <span
        class="tag"
        class.gray={stone == survey.answer}
        style.left="{F64(spot.x * 100) / F64(darkroom.width)}%"
        style.top="{F64(spot.y * 100) / F64(darkroom.height)}%"
      >
        {survey.name_of(stone, picked)}
      </span>
    }
  }
}

fn points(outline: Outline) -> Text {
  outline.corners.map(corner => "{corner.x},{corner.y}").join(" ")
}
