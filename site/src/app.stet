import site
import ./expedition
import ./itinerary { scene_count }
import ./logbook { Logbook }
import ./outcome { outcome_of }
import ./search { FullSearch, Search }
import ./trials
import ./views/fieldwork { Fieldwork }
import ./views/report { Report, TrialResult }
import ./views/tools { Tools }
import ./views/trail { Trail, TrialTrail }
import ./views/trial_scenes { TrialScenes }

const config = site.Config { base: "./", wasm: ["site/src/darkroom"] }

const damage_notice = "Your saved progress couldn't be read, so this is a new expedition."

with Search = FullSearch {}

view Page() {
  book = expedition.book

  <div class="page dark">
    <header class="masthead">
      <h1>"Gray Under Another Sun"</h1>
      if book.is_finished() and trials.under_way is some(trial) {
        <TrialTrail trial={trial}/>
      } else {
        <Trail book={book}/>
      }
      <Tools/>
    </header>
    <main>
      // The next scene is traced out of sight while this one is played.
      for scene, outcrop in expedition.outcrops key (book.seed, scene) {
        if book.scene <= scene <= book.scene + 1 {
          <Fieldwork
            outcrop={outcrop}
            scene={scene}
            scene_count={scene_count}
            finish="See your field report"
            pick={book.picks.get(scene)}
            is_current={scene == book.scene}
            damage_notice={if expedition.is_damaged { damage_notice } else { none }}
            on.pick={expedition.record(scene, value)}
            on.next={expedition.move_on()}
          />
        }
      }
      if book.is_finished() { <Homecoming book={book}/> }
    </main>
  </div>
}

// The report, or the trial or result that's been opened from it.
view Homecoming(book: Logbook) {
  var is_pooled = false

  if trials.under_way is some(trial) {
    <TrialScenes trial={trial}/>
  } else if trials.log.showing() is some(trial)
      and outcome_of(trial.cue, trials.log.trials) is some(outcome) {
    <TrialResult outcome={outcome}/>
  } else {
    <Report book={book} is_pooled={edit @is_pooled}/>
  }
}
