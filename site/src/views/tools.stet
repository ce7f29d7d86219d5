// The masthead's two buttons.
import icons { Icon }
import widgets/dialog
import ../expedition

pub view Tools() {
  var is_explaining = false

  <div class="tools">
    <button class="ghost small" aria-label="How it works" on.click={@is_explaining = true}>
      <Icon name={icons.info}/>
      <span class="wide-only">"How it works"</span>
    </button>
    <button class="ghost small" aria-label="Start over" on.click={await offer_to_start_over()}>
      <Icon name={icons.rotate_ccw}/>
      <span class="wide-only">"Start over"</span>
    </button>
    if @is_explaining { <Explanation on.close={@is_explaining = false}/> }
    <dialog.ConfirmDialog/>
  </div>
}

fn offer_to_start_over() {
  detail = "This erases all your picks, your trials and any earlier expeditions, so that someone else can try."
  if await dialog.confirm(
    "Start over?",
    detail: detail,
    accept: "Erase my picks",
    is_destructive: true,
  ) {
    expedition.start_over()
  }
}

view Explanation(on.close) {
  <dialog.Dialog aria-label="About the game" on.close={on.close()}>
    <div class="stack">
      // With the focus on the button, a short window would open it at its end.
      <h2 tabindex="-1" autofocus>"Paint times light"</h2>
      <p>
        "What reaches your eye is a stone's color multiplied by the light's. Your brain guesses the "
        "light and takes it back out, which is why snow still looks white at sunset."
      </p>
      <p>
        "In each heap, exactly one stone has gray paint. Another is a decoy, painted so that it comes "
        "out gray on your screen. Picking the decoy means that you corrected for 0% of the light's "
        "color, and picking the gray one 100%. The other stones fall between those two, or beyond them."
      </p>
      <p>
        "There are five stations, with three scenes at each. Every move takes away one cue to the "
        "light, and your field report shows which loss cost you most."
      </p>
      <p>
        "From the report, you can put one cue on trial. A trial has 16 scenes, half with the cue and "
        "half without, under the same skies and mixed so that practice helps both alike. You can pause "
        "it, and a cue's finished trials count together. One trial can still miss a modest loss."
      </p>
      <p>
        "For a fair reading, turn off any night mode, and give your eyes a few seconds with each scene."
      </p>
      <button class="primary" on.click={on.close()}>"Back to the field"</button>
    </div>
  </dialog.Dialog>
}
