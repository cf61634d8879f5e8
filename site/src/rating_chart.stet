// A notebook's ratings in order, with a line in its variable's color for each experiment.
import ../../share/effects { Change }
import ../../share/experiments { Experiment }
import ../../src/notebooks { Notebook }
import ./lookups { entries_of }

// Across, places are in percent, so that the chart fits any width without stretching its text.
fn x_of(position: Size, count: Size) -> F64 { (F64(position) + 0.5) * 100.0 / F64(count) }

fn y_of(rating: Int) -> Int { 20 + (10 - rating) * 18 }

// A line that skips some attempts sags, so that it doesn't seem to pass through them.
fn path_of(change: Change, count: Size) -> Text {
  Experiment { earlier, later, .. } = change.experiment
  (x1, x2) = (x_of(earlier, count), x_of(later, count))
  (y1, y2) = (y_of(change.from_rating), y_of(change.to_rating))
  sag = if later - earlier > 1 { 44 } else { 0 }
  "M {x1} {y1} Q {(x1 + x2) / 2.0} {(y1 + y2) / 2 + sag} {x2} {y2}"
}

// With more experiments than this, the chart draws one variable's at a time.
const max_lines = 12

pub view RatingChart(notebook: Notebook) {
  var picked: Size? = none
  live count = notebook.attempts.size
  live changes = effects.changes(entries_of(notebook))
  live tested = Set.of(@changes.map(it => it.experiment.variable)).into_list().sorted()
  live is_crowded = @changes.size > max_lines

  // The variable that they picked may have lost its experiments since.
  live shown = @tested.first_where(it => it == @picked) else @tested.first()
  live lines = @changes.filter(it => not @is_crowded or it.experiment.variable == @shown)

  <figure class="card">
    <div class="scroller">
      <svg
        height="225"
        style.min-width="{@count * 34}px"
        role="img"
        aria-label="Each attempt's rating, with a line for each experiment"
      >
        for rating in [1, 4, 7, 10] {
          <line class="rule" x1="0" x2="100%" y1={y_of(rating)} y2={y_of(rating)}/>
        }
        // A path can't use percents, so these are in a drawing that's 100 wide, and is stretched.
        <svg viewBox="0 0 100 225" preserveAspectRatio="none">
          for change in @lines key (change.experiment.earlier, change.experiment.later) {
            <path
              class="experiment color-{change.experiment.variable + 1}"
              d={path_of(change, @count)}
            />
          }
        </svg>
        for position, attempt in notebook.attempts {
          x = x_of(position, @count)
          if attempt.entry.rating is some(rating) {
            <circle cx="{x}%" cy={y_of(rating)} r="13"/>
            <text class="rating" x="{x}%" y={y_of(rating)}>"{rating}"</text>
          }
          <text class="attempt" x="{x}%" y="214">"#{attempt.number}"</text>
        }
      </svg>
    </div>
    <figcaption>
      <span class="muted">"Each dot is a rating, and each line is an experiment on:"</span>
      if @is_crowded {
        <fieldset class="options" aria-label="The variable to draw">
          for i in @tested {
            <label class="option color-{i + 1}" class.chosen={i == @shown}>
              <input type="radio" name="lines" checked={i == @shown} on.change={@picked = i}/>
              <bdi>{notebook.dish.recipe.variables[i].name}</bdi>
            </label>
          }
        </fieldset>
      } else {
        for i in @tested {
          <span class="key color-{i + 1}"><bdi>{notebook.dish.recipe.variables[i].name}</bdi></span>
        }
      }
    </figcaption>
  </figure>
}
