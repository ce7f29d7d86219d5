// The end of an expedition.
import ../expedition
import ../findings { average, caveat, describe, drop_without, headline, most_missed, picks_at }
import ../itinerary { scene_count }
import ../logbook { Logbook, Pick }
import ../station { Cue, Station }
import ../trials
import ./gauge { Gauge, Legend }
import ./trial_button { TrialButton }

pub view Report(book: Logbook, edit is_pooled: Bool) {
  live picks = if @is_pooled { book.earlier + book.picks } else { book.picks }

  <article class="report">
    <header>
      <p class="eyebrow">"Field report"</p>
      <h2 tabindex="-1" autofocus>{headline(@picks)}</h2>
      if caveat(@picks) is some(line) { <p class="caveat">{line}</p> }
      <p class="summary">
        "You found {@picks.count(pick => pick.is_gray)} of {@picks.size} gray stones. "
        "On average, your eyes corrected {average(@picks)}% of the light's color."
      </p>
      if trials.is_damaged { <p role="alert">"Your saved trials couldn't be read."</p> }
      if not book.earlier.is_empty() {
        <label>
          <input type="checkbox" role="switch" checked={edit @is_pooled}/>
          "Include {(book.earlier.size / scene_count).with_noun("earlier expedition", "earlier expeditions")}"
        </label>
      }
    </header>
    <div class="stations">
      for station in Station.all {
        <StationScore station={station} picks={picks_at(station, @picks)}/>
      }
      <div class="station"><div class="scale"><Legend/></div></div>
    </div>
    <ul class="lessons">
      for cue in Cue.all {
        <li class.missed={most_missed(@picks).has(cue)}>
          <h3 id="without-{cue.name}">"Without {cue.phrase()}"</h3>
          <strong>{describe(drop_without(cue, @picks))}</strong>
          <p>{cue.explanation}</p>
          <div class="actions">
            <TrialButton
              cue={cue}
              label="Test {cue.phrase()}"
              aria-describedby="without-{cue.name}"
            />
          </div>
        </li>
      }
    </ul>
    <footer>
      <p>
        "Each pebble is a stone that you picked, in white light. You lose points when your picks lie "
        "farther from true gray, on either side. Scattered picks need a bigger loss to count. Three "
        "scenes to a station is a small sample, and you learn as you go. More expeditions give a "
        "steadier reading."
      </p>
      <button class="primary" on.click={expedition.set_out_again()}>"Set out again"</button>
    </footer>
  </article>
}

view StationScore(station: Station, picks: List<Pick>) {
  cues = Cue.all.filter(cue => station.has(cue)).map(cue => cue.title.lower_ascii())

  <div class="station">
    <div>
      <h3>{station.title}</h3>
      <small>
        if cues.is_empty() { "only the stones" } else { {cues.join(", ")} }
      </small>
    </div>
    <div class="scale"><Gauge correction={average(picks)} picks={picks}/></div>
    <strong>"{average(picks)}%"</strong>
  </div>
}
