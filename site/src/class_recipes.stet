// How many of the class's recipes to keep use each option.
import ../../share/recipe { Variable }
import ../../share/versions { Version }
import ./variable_card { VariableCard }

pub view ClassRecipes(variables: [Variable], recipes: [Version]) {
  <div class="part">
    <hgroup>
      <h2>"Recipes to keep"</h2>
      <p>
        if recipes.is_empty() {
          "Nobody has a recipe to keep yet."
        } else {
          "How many of them use each option."
        }
      </p>
    </hgroup>
    <div class="variable-cards">
      for i, variable in variables key i {
        <VariableCard variable={variable} position={i}>
          <dl class="uses">
            for position, option in variable.options key position {
              count = recipes.count(it => it.choices[i] == position)
              <div class.used={count > 0}><dt><bdi>{option.label}</bdi></dt><dd>"{count}"</dd></div>
            }
          </dl>
        </VariableCard>
      }
    </div>
  </div>
}
