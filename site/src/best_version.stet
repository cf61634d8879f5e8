// A notebook's best version, with its score, and the way to its recipe to keep.
import icons { Icon }
import locale
import ../../share/keeping
import ../../share/versions { Version }
import ../../src/notebooks { Notebook }
import ./addresses { keep_address }
import ./choices { ChoiceNames }
import ./lookups { entries_of }

pub view BestVersion(notebook: Notebook) {
  live summary = keeping.summarize(entries_of(notebook), notebook.dish.recipe.variables)
  live address = keep_address(notebook.dish.id, notebook.student_id)

  if @summary.best is some(best) {
    <div class="card best">
      <hgroup>
        <h2>"Best version"</h2>
        <p class="choices"><ChoiceNames notebook={notebook} chosen={best.choices}/></p>
      </hgroup>
      <Score version={best}/>
      if @summary.recipe_to_keep() is none {
        <a href={@address}>"What's missing for a recipe to keep"</a>
      } else {
        <a class="button" href={@address}><Icon name={icons.scroll_text}/>"Recipe to keep"</a>
      }
    </div>
  }
}

pub fn score_text(version: Version) -> Text {
  locale.number(F64(version.tenths()) / 10.0, max_decimals: 1)
}

pub view Score(version: Version) {
  <p class="score">
    <strong>{score_text(version)}</strong>
    "/10 from {version.count.with_noun("rating", "ratings")}"
  </p>
}
