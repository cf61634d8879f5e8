// A version is one set of choices that a student has rated. Its score is their average rating.
import ./entry { Entry }

// Its `count` ratings add up to `total`. `latest` is the position of its last rated attempt.
pub data Version { choices: List<Size>, total: Int, count: Int, latest: Size } where count >= 1

pub spec fn rating_count(entries: [Entry], choices: [Size]) -> Int {
  entries.count(it => it.choices == choices and it.rating is not none)
}

pub spec fn rating_total(entries: [Entry], choices: [Size]) -> Int {
  entries.sum(it => if it.choices == choices { it.rating else 0 } else { 0 })
}

// Above 0 if the first choices have the higher average, and 0 if it's the same. Nothing is rounded.
pub spec fn score_gap(entries: [Entry], a: [Size], b: [Size]) -> Int {
  rating_total(entries, a) * rating_count(entries, b)
    - rating_total(entries, b) * rating_count(entries, a)
}

pub spec fn is_version(entries: [Entry], version: Version) -> Bool {
  version.latest < entries.size
    and entries[version.latest].rating is not none
    and entries[version.latest].choices == version.choices
    and version.count == rating_count(entries, version.choices)
    and version.total == rating_total(entries, version.choices)
}

// It has the highest score. Ties go to more ratings, and then to the latest rated attempt.
pub spec fn is_best(entries: [Entry], version: Version) -> Bool {
  is_version(entries, version) and every at in 0..entries.size { leads(entries, version, at) }
}

spec fn leads(entries: [Entry], version: Version, at: Int) -> Bool {
  require 0 <= at < entries.size

  other = entries[at]
  gap = score_gap(entries, version.choices, other.choices)
  extra_ratings = version.count - rating_count(entries, other.choices)
  other.rating is none
    or gap > 0
    or (gap == 0 and (extra_ratings > 0 or (extra_ratings == 0 and at <= version.latest)))
}

pub fn best(entries: [Entry]) -> Version? {
  claim (result is none) == entries.all(it => it.rating is none)
  claim if result is some(version) { is_best(entries, version) }

  var leader: Version? = none
  for at, attempt in entries {
    invariant (leader is none) == entries[..at].all(it => it.rating is none)
    invariant if leader is some(so_far) {
      is_version(entries, so_far)
        and so_far.latest < at
        and every seen in 0..at { leads(entries, so_far, seen) }
    }

    if not attempt.is_cooked() { continue }
    version = version_at(entries, at)
    if leader is some(so_far) and so_far.beats(version) { continue }
    prove every seen in 0..at { leads(entries, version, seen) } by {
      if leader is some(so_far) { lead_passes_on(entries, so_far, version, seen) }
    }

    leader = version
  }

  leader
}

// A later version that's as good as the leader leads whatever that one did.
proof fn lead_passes_on(entries: [Entry], leader: Version, later: Version, at: Int) {
  require 0 <= at < later.latest, is_version(entries, leader), is_version(entries, later)
  require leads(entries, leader, at), leads(entries, later, leader.latest)
  claim leads(entries, later, at)

  spec (total, count) =
    (rating_total(entries, entries[at].choices), rating_count(entries, entries[at].choices))
  if entries[at].rating is not none {
    averages_chain((later.total, later.count), (leader.total, leader.count), (total, count))
  }
}

// Each pair is a total and a count.
proof fn averages_chain(a: (Int, Int), b: (Int, Int), c: (Int, Int)) {
  require a.1 >= 1, b.1 >= 1, c.1 >= 1, a.0 * b.1 >= b.0 * a.1, b.0 * c.1 >= c.0 * b.1
  claim a.0 * c.1 >= c.0 * a.1
  claim if a.0 * c.1 == c.0 * a.1 { a.0 * b.1 == b.0 * a.1 and b.0 * c.1 == c.0 * b.1 }
}

// The version that a rated attempt belongs to, as if that were its latest.
fn version_at(entries: [Entry], at: Size) -> Version {
  choices = entries[at].choices
  Version {
    choices,
    total: entries.sum(it => if it.choices == choices { it.rating else 0 } else { 0 }),
    count: entries.count(it => it.choices == choices and it.is_cooked()),
    latest: at,
  }
}

// Multiplying across compares the two averages exactly.
fn Version.beats(self, other: Version) -> Bool {
  (@total * other.count, @count) > (other.total * @count, other.count)
}

// The score in tenths of a point, with a half rounded up. This is only for showing it.
pub fn Version.tenths(self) -> Int { (@total * 20 + @count) / (@count * 2) }
