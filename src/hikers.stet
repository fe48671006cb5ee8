// The hikers who try out a trail. They have only its bearings and distances, and follow those over
// the real ground.
import json { Json }
import random
import ./compass { slight_error }
import ./ground { Ground, Obstacle, Point }
import ./landmarks { Landmark }
import ./travel { Drift, Leg }

pub const party_size = 20

// A hiker whose walk ends this close to the destination has arrived.
const arrival_radius = 75

// The standard deviations of a hiker's compass, in degrees, and of their stride.
const compass_error = 0.7
const stride_error = 0.012

// `leg` counts from 1.
data Halt { leg: Int, by: Obstacle }

// Where a hiker's walk ended, and what cut it short, if anything did.
data Ending { at: Point, halt: Halt? }

fn hike(ground: Ground, from: Landmark, legs: [Leg], drift: Drift) -> Ending {
  var here = ground.site(from)
  for i, leg in legs {
    progress = travel.follow(ground.terrain, here, leg, drift)
    here = progress.at
    if progress.halted_by is some(by) { return Ending { at: here, halt: Halt { leg: i + 1, by } } }
  }

  Ending { at: here, halt: none }
}

// How many hikers one kind of obstacle halted on one leg.
pub data Holdup is Json { leg: Int, by: Obstacle, hikers: Int }

// What became of a party. The `lost` walked the whole trail, and ended somewhere else.
pub data Report is Json { arrived: Int, lost: Int, halted: List<Holdup> }

// A seed picks the party. Each hiker is out by the same amounts all the way, so that chopping a
// trail into short legs doesn't average their errors away.
fn party_of(seed: u64) -> List<Drift> {
  var rng = random.new(seed)
  List.filled_by(party_size, _ => {
    degrees = slight_error(edit rng, compass_error)
    Drift { degrees, stride: slight_error(edit rng, stride_error) }
  })
}

pub fn send(
  ground: Ground,
  from: Landmark,
  legs: [Leg],
  destination: Landmark,
  seed: u64,
) -> Report {
  claim 0 <= result.arrived <= 20

  // Arrivals are counted at the real destination, and not where a map puts it.
  claim before report_on(endings, goal) {
    endings.size == 20 and goal == ground.sites[Int(destination)]
  }

  claim any report_on(_, _) returned report { report == result }

  endings = party_of(seed).map(drift => hike(ground, from, legs, drift))
  report_on(endings, ground.site(destination))
}

fn report_on(endings: [Ending], goal: Point) -> Report {
  claim result.arrived == endings.count(it => {
    (it.at.x - goal.x) * (it.at.x - goal.x) + (it.at.y - goal.y) * (it.at.y - goal.y) <= 75 * 75
  })

  strays = endings.filter(it => not goal.is_within(arrival_radius, it.at))
  halts = strays.filter_map(it => it.halt).sorted_by(halt => (halt.leg, halt.by.name))
  Report {
    arrived: endings.count(it => goal.is_within(arrival_radius, it.at)),
    lost: strays.count(it => it.halt is none),
    halted: halts.chunks_by(halt => halt).map(alike => {
      Holdup { leg: alike[0].leg, by: alike[0].by, hikers: alike.size }
    }),
  }
}
