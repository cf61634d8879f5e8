// What the class found: for each two options, how many students preferred each.
import ../../share/recipe { Variable }
import ../../share/voting { Votes }
import ./variable_card { VariableCard }

pub view ClassVotes(variables: [Variable], votes: [Votes]) {
  <div class="part">
    <hgroup>
      <h2>"What the class found"</h2>
      <p>
        "Each student who compared two options has one vote, for the one that they rated higher."
      </p>
    </hgroup>
    <div class="variable-cards">
      for i, variable in variables key i {
        own = votes.filter(it => it.matchup.variable == i)
        <VariableCard variable={variable} position={i}>
          if own.is_empty() { <p class="muted">"Nobody has tested this yet."</p> }
          for tally in own key tally.matchup.order() {
            <VoteBar variable={variable} votes={tally}/>
          }
        </VariableCard>
      }
    </div>
  </div>
}

// Each side of the bar grows out from the middle, by that option's share of the votes.
view VoteBar(variable: Variable, votes: Votes) {
  live total = votes.for_first + votes.ties + votes.for_second

  <div class="votes">
    <p>
      <span class.winner={votes.for_first > votes.for_second}>
        <bdi>{variable.options[votes.matchup.first].label}</bdi> ": {votes.for_first}"
      </span>
      if votes.ties > 0 { <span class="muted">"Tied: {votes.ties}"</span> }
      <span class.winner={votes.for_second > votes.for_first}>
        <bdi>{variable.options[votes.matchup.second].label}</bdi> ": {votes.for_second}"
      </span>
    </p>
    <div class="bar" aria-hidden="true">
      <span class="first" style.width="{votes.for_first * 100 / @total}%"></span>
      <span class="second" style.width="{votes.for_second * 100 / @total}%"></span>
    </div>
  </div>
}
