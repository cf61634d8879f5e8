// Tells a student whether their choices would make an experiment, before they spend an evening on
// it.
import icons { Icon }
import locale
import ../../share/advice { Partner }
import ../../share/names { isolated }
import ../../src/notebooks { Notebook }
import ./lookups { entries_of }

pub view Forecast(notebook: Notebook, planned: [Size]) {
  live forecast = advice.forecast(entries_of(notebook), planned)

  <div
    class="forecast"
    class.good={@forecast is :experiment(_)}
    class.poor={@forecast is :muddle}
    role="status"
  >
    match @forecast {
      :baseline => {
        <h3><Icon name={icons.flag}/>"Your baseline"</h3>
        <p>"You need two attempts of your own to compare, so it's fine to change nothing yet."</p>
      }
      :experiment(partners) => {
        <h3><Icon name={icons.flask_conical}/>"An experiment"</h3>
        <ul>
          for line in partner_lines(notebook, partners) { <li>{line}</li> }
        </ul>
      }
      :repeat(position) => {
        <h3>
          <Icon name={icons.repeat}/>"The same as attempt {notebook.attempts[position].number}"
        </h3>
        <p>"Change one choice to test something new, or cook it again to check your rating."</p>
      }
      :muddle => {
        <h3><Icon name={icons.triangle_alert}/>"Not an experiment"</h3>
        <p>
          "It differs from each of your attempts in two or more choices, so you won't know which one mattered. You can still cook it."
        </p>
      }
    }
  </div>
}

// A sentence for each variable that would be tested.
fn partner_lines(notebook: Notebook, partners: [Partner]) -> List<Text> {
  var lines = List<Text>()
  for i, variable in notebook.dish.recipe.variables {
    against = partners.filter(it => it.variable == i).map(partner => {
      attempt = notebook.attempts[partner.position]
      "attempt {attempt.number}{if attempt.entry.is_cooked() { "" } else { " (once that's rated)" }}"
    })

    if not against.is_empty() {
      lines.push("Tests {isolated(variable.name)}, against {locale.list(against)}.")
    }
  }

  lines
}
