// Who wins a commission, and how a season is scored.
import json { Json }

// One trail's result. A commission's entries are listed in the order that they were published.
pub data Entry { maker: Text, arrived: Int }

// The maker of the trail that brought the most hikers, or of the earliest such trail.
pub fn winner(entries: [Entry]) -> Text? {
  // There's no prize for a trail that brought nobody, and one that brought anybody isn't passed
  // over.
  claim (result is none) == every entry in entries { entry.arrived <= 0 }
  claim if result is some(maker) {
    any i in 0..entries.size { entries[i].maker == maker and is_best(entries, i) }
  }

  best = try entries.find_max_by(entry => entry.arrived)
  if entries[best].arrived > 0 { entries[best].maker } else { none }
}

spec fn is_best(entries: [Entry], at: Int) -> Bool {
  0 <= at < entries.size and every other in 0..entries.size {
    if other < at {
      entries[other].arrived < entries[at].arrived
    } else {
      entries[other].arrived <= entries[at].arrived
    }
  }
}

// How a commission has gone so far. `winner` is none until it's awarded.
pub data Contest { prize: Int, winner: Text?, entries: List<Entry> }

// A point for each hiker on the mapmaker's best trail to each destination, and their prizes.
pub data Score is Json { hikers: Int, prizes: Int, total: Int }

pub fn score(contests: [Contest], maker: Str) -> Score {
  hikers = contests.sum(contest => {
    contest.entries.filter(entry => entry.maker == maker).map(entry => entry.arrived).max() else 0
  })

  prizes = contests.filter(contest => contest.winner == some(maker)).sum(contest => contest.prize)
  Score { hikers, prizes, total: hikers + prizes }
}
