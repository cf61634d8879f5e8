// A notebook's best version, with its score.
import locale
import ../../share/versions { Version }
import ../../src/notebooks { Notebook }
import ./choices { choices_text, entries_of }

pub view BestVersion(notebook: Notebook) {
  if versions.best(entries_of(notebook)) is some(best) {
    <div class="card best">
      <hgroup>
        <h2>"Best version"</h2>
        <p class="choices">{choices_text(notebook, best.choices)}</p>
      </hgroup>
      <Score version={best}/>
    </div>
  }
}

pub fn score_text(version: Version) -> Text {
  locale.number(F64(version.tenths()) / 10.0, max_decimals: 1)
}

pub view Score(version: Version) {
  <p class="score">
    <strong>{score_text(version)}</strong>
    "/10 from {version.count.with_noun("rating", "ratings")}"
  </p>
}
