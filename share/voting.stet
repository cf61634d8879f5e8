// What a class found, which is counted one notebook at a time.
import ./effects { Matchup }
import ./entry { Entry }

// How many students preferred each of two options. Each has one vote, however often they cooked
// them, and their ratings are only ever compared with their own.
pub data Votes { matchup: Matchup, for_first: Int = 0, ties: Int = 0, for_second: Int = 0 }

pub type Vote = first | tie | second | not_compared

// Which option a student rated higher, over all their experiments between the two.
pub spec fn vote(entries: [Entry], matchup: Matchup) -> Vote {
  if entries.size > Size.max_items() { return :not_compared }  // Only a proof has such a list.
  if effects.between(entries, matchup).size == 0 { return :not_compared }
  margin = effects.margin(entries, matchup)
  if margin < 0 { :first } else if margin > 0 { :second } else { :tie }
}

pub spec fn tally_of(votes: Map<Matchup, Votes>, matchup: Matchup) -> Votes {
  votes.get(matchup) else Votes { matchup }
}

spec fn adds(was: Votes, now: Votes, added: Vote) -> Bool {
  now.matchup == was.matchup
    and now.for_first == was.for_first + (if added == :first { 1 } else { 0 })
    and now.ties == was.ties + (if added == :tie { 1 } else { 0 })
    and now.for_second == was.for_second + (if added == :second { 1 } else { 0 })
}

// Adds one student's votes to the class's.
pub fn add_votes(edit votes: Map<Matchup, Votes>, entries: [Entry]) {
  claim every matchup: Matchup {
    adds(tally_of(old votes, matchup), tally_of(votes, matchup), vote(entries, matchup))
  }

  claim every matchup: Matchup {
    votes.has(matchup) == ((old votes).has(matchup) or vote(entries, matchup) != :not_compared)
  }

  found = effects.effects(entries)
  for at, effect in found {
    invariant every matchup: Matchup {
      if found[..at].any(it => it.matchup == matchup) {
        votes.has(matchup)
          and adds(tally_of(old votes, matchup), tally_of(votes, matchup), vote(entries, matchup))
      } else {
        votes.get(matchup) == (old votes).get(matchup)
      }
    }

    edit tally = votes.get_or_insert(effect.matchup, Votes { matchup: effect.matchup })
    lead = effect.lead()
    if lead < 0 {
      tally.for_first += 1
    } else if lead > 0 {
      tally.for_second += 1
    } else {
      tally.ties += 1
    }
  }
}
