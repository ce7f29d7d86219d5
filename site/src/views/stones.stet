// What's laid over the picture. Until the reveal it's all black, since a white line beside a stone
// would be one more cue.
import ../darkroom
import ../outline { Outline, Point }
import ../plate { Stone, stone_count }
import ../survey { Survey }
import ../tags { tags_for }

// The stone that a pointer went down on, if any. A click's own position won't do, since the browser
// rounds it, and moves a finger's onto a button nearby.
data Press { stone: Stone? }

// A pointer picks the stone that the picture shows under it. The buttons have only roughly their
// stones' shapes, so they answer just to keys, and to a click that no pointer made.
pub view Targets(survey: Survey, on.pick: Stone) {
  var hovered: Stone? = none
  var press: Press? = none

  // A press that has slid off its stone picks nothing.
  fn release(under: Stone?) {
    if @press is some(made) and made.stone != under { @press = Press { stone: none } }
  }

  <div
    class="targets"
    class.over-stone={@hovered is not none}
    role="presentation"
    on.pointerover={@hovered = stone_under(survey, event)}
    on.pointermove={@hovered = stone_under(survey, event)}
    on.pointerleave={@hovered = none}
    on.pointerdown={if event.button == 0 { @press = Press { stone: stone_under(survey, event) } }}
    on.pointerup={release(stone_under(survey, event))}
    on.pointercancel={@press = none}
    on.click={if @press.take()?.stone is some(stone) { on.pick(stone) }}
  >
    <svg
      viewBox="0 0 {darkroom.width} {darkroom.height}"
      role="group"
      aria-label="Pick a stone"
      tabindex="-1"
      autofocus
    >
      for stone in 0..stone_count {
        shape = points(survey.specimens[stone].outline)
        <polygon
          class="target"
          points={shape}
          role="button"
          tabindex="0"
          aria-label="Stone {stone + 1}"
          on.click={if @press is none { on.pick(stone) }}
          on.keydown.enter={on.pick(stone)}
          on.keydown.space.prevent={on.pick(stone)}
        />
        <polygon class="ring" class.hovered={@hovered == stone} points={shape}/>
      }
    </svg>
  </div>
}

// The event's element has to cover the picture exactly.
fn stone_under(survey: Survey, event: PointerEvent) -> Stone? {
  x = try (event.x * F64(darkroom.width) / event.width).floor().to_int()
  y = try (event.y * F64(darkroom.height) / event.height).floor().to_int()
  survey.map.stone_at(Point { x, y })
}

pub view Markers(survey: Survey, picked: Stone, is_revealed: Bool) {
  <svg viewBox="0 0 {darkroom.width} {darkroom.height}" aria-hidden="true">
    <polygon class="ring picked" points={points(survey.specimens[picked].outline)}/>
    if is_revealed {
      <polygon class="answer" points={points(survey.specimens[survey.answer].outline)}/>
    }
  </svg>
  if is_revealed { <Tags survey={survey} picked={picked}/> }
}

view Tags(survey: Survey, picked: Stone) {
  live tags = tags_for(survey, picked)

  <div class="tags">
    <svg viewBox="0 0 {darkroom.width} {darkroom.height}" aria-hidden="true">
      for tag in @tags {
        line = "M {tag.center.x} {tag.center.y} L {tag.pin.x} {tag.pin.y}"
        <g>
          <path class="casing" d={line}/>
          <circle class="pin" cx={tag.pin.x} cy={tag.pin.y} r="9"/>
          <path class="leader" d={line}/>
        </g>
      }
    </svg>
    for tag in @tags {
      <span
        class="tag"
        class.gray={tag.stone == survey.answer}
        style.left="{F64(tag.center.x * 100) / F64(darkroom.width)}%"
        style.top="{F64(tag.center.y * 100) / F64(darkroom.height)}%"
      >
        {survey.name_of(tag.stone, picked)}
      </span>
    }
  </div>
}

fn points(outline: Outline) -> Text {
  outline.corners.map(corner => "{corner.x},{corner.y}").join(" ")
}
