// What a visitor sees: the course's idea in one example, beside the sign-in form.
import icons { Icon }
import ./sign_in { SignInForm }

pub view Welcome() {
  <main class="welcome">
    <div class="pitch">
      <p class="kicker"><Icon name={icons.cooking_pot}/>"A cooking course notebook"</p>
      <h1>"Change One Thing"</h1>
      <p class="lead">
        "Copy your last attempt, change a single choice, and cook it again. Then you'll know what made the difference."
      </p>
      <div class="example">
        <ExampleAttempt number={1} rest="No rest" is_changed={false} rating={5}/>
        <ExampleAttempt number={2} rest="30 minutes" is_changed={true} rating={8}/>
        <p class="lesson">"30 minutes beat No rest by 3"</p>
      </div>
    </div>
    <SignInForm/>
  </main>
}

view ExampleAttempt(number: Int, rest: Str, is_changed: Bool, rating: Int) {
  <div class="card attempt">
    <strong>"Attempt {number}"</strong>
    <div class="options">
      <span class="option color-1" class.chosen={is_changed}>{rest}</span>
      <span class="option color-2">"Plain flour"</span>
      <span class="option color-3">"Medium heat"</span>
    </div>
    <strong class="rating">"{rating}/10"</strong>
  </div>
}
