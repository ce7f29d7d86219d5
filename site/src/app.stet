import site
import ./expedition
import ./search { FullSearch, Search }
import ./views/fieldwork { Fieldwork }
import ./views/report { Report }
import ./views/tools { Tools }
import ./views/trail { Trail }

const config = site.Config { base: "./", wasm: ["site/src/darkroom"] }

with Search = FullSearch {}

view Page() {
  book = expedition.book

  <div class="page dark">
    <header class="masthead">
      <h1>"Gray Under Another Sun"</h1>
      <Trail book={book}/>
      <Tools/>
    </header>
    <main>
      // The next scene is traced out of sight while this one is played.
      for scene, outcrop in expedition.outcrops key (book.seed, scene) {
        if book.scene <= scene <= book.scene + 1 {
          <Fieldwork
            outcrop={outcrop}
            scene={scene}
            pick={book.picks.get(scene)}
            is_current={scene == book.scene}
          />
        }
      }
      if book.is_finished() { <Report book={book}/> }
    </main>
  </div>
}
