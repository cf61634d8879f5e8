// A card about one variable, with its name on a band of its color.
import icons { Icon }
import ../../share/recipe { Variable }

// Draw these in a <div class="variable-cards">. With `is_tested`, the band also says whether it is.
pub view VariableCard(
  variable: Variable,
  position: Size,
  is_tested: Bool? = none,
  children: view(),
) {
  <article class="color-{position + 1}" class.untested={is_tested == false}>
    <header>
      <h3><bdi>{variable.name}</bdi></h3>
      if is_tested == true {
        <span><Icon name={icons.check}/>"Tested"</span>
      } else if is_tested == false {
        <span>"Not tested"</span>
      }
    </header>
    children()
  </article>
}
