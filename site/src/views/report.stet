// The end of an expedition, and of a trial.
import ../conclusion { conclude }
import ../costs { average, cost_in_words }
import ../expedition
import ../findings { cost_of_losing, picks_at }
import ../itinerary { scene_count }
import ../logbook { Logbook, Pick }
import ../outcome { Outcome, outcome_of }
import ../pebbles { pebbles_for }
import ../station { Cue, Station }
import ../trials
import ./gauge { Gauge, Legend }
import ./trial_button { TrialButton }

pub view Report(book: Logbook, edit is_pooled: Bool) {
  live picks = if @is_pooled { book.earlier + book.picks } else { book.picks }
  live conclusion = conclude(@picks, trials.log.trials)

  <article class="report">
    <header>
      <p class="eyebrow">"Field report"</p>
      <h2 tabindex="-1" autofocus>{@conclusion.headline}</h2>
      if @conclusion.caveat is some(line) { <p class="caveat">{line}</p> }
      <p class="summary">
        "You found {@picks.count(pick => pick.is_gray)} of {@picks.size} gray stones. "
        "On average, your eyes corrected {average(@picks)}% of the light's color."
      </p>
      if trials.is_damaged { <p role="alert">"Your saved trials couldn't be read."</p> }
      if not book.earlier.is_empty() {
        <label>
          <input type="checkbox" role="switch" checked={edit @is_pooled}/>
          "Include {(book.earlier.size / scene_count).with_noun("earlier expedition", "earlier expeditions")}"
        </label>
      }
    </header>
    <div class="stations">
      for station in Station.all {
        <Score title={station.title} detail={cues_at(station)} picks={picks_at(station, @picks)}/>
      }
      <div class="station"><div class="scale"><Legend/></div></div>
    </div>
    <ul class="lessons">
      for cue in Cue.all {
        <Card cue={cue} cost={cost_of_losing(cue, @picks)} is_marked={@conclusion.marked.has(cue)}/>
      }
    </ul>
    <footer>
      <p>
        "Each pebble is a stone that you picked, in white light. Close picks share one, with a count. "
        "You lose points when your picks lie farther from true gray, on either side. Scattered picks "
        "need a bigger loss to count. Three scenes to a station is a small sample, and you learn as "
        "you go. More expeditions give a steadier reading, and a trial tests one cue properly, in 16 "
        "scenes."
      </p>
      <button class="primary" on.click={expedition.set_out_again()}>"Set out again"</button>
    </footer>
  </article>
}

view Card(cue: Cue, cost: Int, is_marked: Bool) {
  live outcome = outcome_of(cue, trials.log.trials)
  heading: HtmlName = "without-{cue.name}"

  <li class.marked={is_marked}>
    <h3 id={heading}>"Without {cue.phrase()}"</h3>
    <strong>{cost_in_words(cost)}</strong>
    <p>{cue.explanation}</p>
    <div class="testing">
      if @outcome is some(outcome) {
        <div class="tested">
          <p class="eyebrow">"From {outcome.trial_count.with_noun("trial", "trials")}"</p>
          <p class="verdict">{outcome.headline()}</p>
          <p>{outcome.figures()}</p>
        </div>
        <button aria-describedby={heading} on.click={trials.open_result(cue)}>
          "See the result"
        </button>
      }
      <TrialButton cue={cue} label="Test {cue.phrase()}" aria-describedby={heading}/>
    </div>
  </li>
}

pub view TrialResult(outcome: Outcome) {
  cue = outcome.cue

  <article class="report">
    <header>
      <p class="eyebrow">"Trial result"</p>
      <h2 tabindex="-1" autofocus>{outcome.headline()}</h2>
      <strong class="figures">{outcome.figures()}</strong>
      <p class="summary">
        "This counts {outcome.trial_count.with_noun("finished trial", "finished trials")}, with "
        "{outcome.had.size} picks on each side."
      </p>
    </header>
    <div class="stations">
      <Score title="With {cue.phrase()}" detail={cue.station(true).title} picks={outcome.had}/>
      <Score
        title="Without {cue.phrase()}"
        detail={cue.station(false).title}
        picks={outcome.lacked}
      />
      <div class="station"><div class="scale"><Legend/></div></div>
    </div>
    <footer>
      <p>
        "You lose points when your picks lie farther from true gray, on either side. A loss counts if "
        "it's at least 15 points, and at least the give or take. One trial can still miss a modest "
        "loss, and more give a steadier reading."
      </p>
      <div class="row">
        <TrialButton cue={cue} label="Test it again"/>
        <button class="primary" on.click={trials.close()}>"Back to report"</button>
      </div>
    </footer>
  </article>
}

view Score(title: Str, detail: Str, picks: List<Pick>) {
  <div class="station">
    <div>
      <h3>{title}</h3>
      <small>{detail}</small>
    </div>
    <div class="scale"><Gauge correction={average(picks)} pebbles={pebbles_for(picks)}/></div>
    <strong>"{average(picks)}%"</strong>
  </div>
}

fn cues_at(station: Station) -> Text {
  cues = Cue.all.filter(cue => station.has(cue)).map(cue => cue.title.lower_ascii())
  if cues.is_empty() { "only the stones" } else { cues.join(", ") }
}
