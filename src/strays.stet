// Tells a step that several records show from one that rests on a single record.
//
// Allowances grow with time, so a bad record can agree with the good ones across a gap, or in a
// storm. That doesn't put them on its orbit: they'd agree with the old orbit just as well.
import ./comparisons { Gauge }
import ./moves { Move }
import ./orbit { Amounts, Orbit, Quantity }
import ./track { Stretch }

// A longer wait between records is a gap, unless all the waits around are at least half as long.
const longest_wait = 36h

// How many records on each side of a step show what the tracking and the drag were like there.
pub const reach = 3

// The records on the two sides of a step, each with the nearest first.
pub data Sides { before: List<Orbit>, after: List<Orbit> }

pub fn Sides.between(earlier: [Int], later: [Int], orbits: [Orbit]) -> Sides {
  Sides {
    before: earlier.last_items(reach).reversed().map(at => orbits[at]),
    after: later.first_items(reach).map(at => orbits[at]),
  }
}

pub type Side = before | after

// Returns the side whose nearest record is all that shows the step, if there is one. The record
// beyond it shows the step too if it disagrees with the other side, or if it follows with no gap
// and at the same level.
pub fn Sides.lone_witness(self, gauge: Gauge) -> Side? {
  claim if result is none and @before.size >= 2 and @after.size >= 2 { @show_step_twice(gauge) }

  is_sharp = @is_sharp(gauge)
  Side.all.first_where(side => {
    (own, other) = if side == :before { (@before, @after) } else { (@after, @before) }
    is_seconded = is_sharp and @near(own).size > 1
    not is_seconded and own.get(1) is some(beyond) and gauge.agree(other[0], beyond)
  })
}

// On each side, the second record shows the step as well as the nearest.
pub spec fn Sides.show_step_twice(self, gauge: Gauge) -> Bool {
  @before.size >= 2
    and @after.size >= 2
    and @is_seconded(@before[0], @before[1], @after[0], gauge)
    and @is_seconded(@after[0], @after[1], @before[0], gauge)
}

// The second record doesn't fit the orbit across the step. Or else it follows the nearest with no
// gap, and is level with it in a quantity that steps.
spec fn Sides.is_seconded(
  self,
  nearest: Orbit,
  second: Orbit,
  across: Orbit,
  gauge: Gauge,
) -> Bool {
  require @before.size >= 1, @after.size >= 1

  step = gauge.compare(@before[0], @after[0])
  hop = gauge.compare(nearest, second)
  comparisons.is_step(gauge.compare(across, second))
    or (not @is_gap(time_between(nearest, second)) and any quantity in Quantity.all {
      step.exceeds(quantity)
        and not (hop.offset.of(quantity).abs() > gauge.noise(@before[0], @after[0], quantity))
    })
}

// Returns the move from one side to the other, passing over a record that's all that would part
// them.
pub fn Sides.move_across(self, gauge: Gauge) -> Move {
  direct = Move.between(@before[0], @after[0], gauge)
  if direct.step.is_ordinary() { return direct }

  match @lone_witness(gauge) {
    some(:before) => Move.between(@before[1], @after[0], gauge)
    some(:after) => Move.between(@before[0], @after[1], gauge)
    none => direct
  }
}

// Whether the records hold level on both sides. If they slide, as in a storm, one bad record can
// gather the drift of two hops into one.
fn Sides.is_sharp(self, gauge: Gauge) -> Bool {
  gauge.compare(@before[0], @after[0]).exceeded().any(quantity => {
    noise = gauge.noise(@before[0], @after[0], quantity)
    holds_level(short_of_step(@near(@before), gauge), quantity, noise, gauge)
      and holds_level(short_of_step(@near(@after), gauge), quantity, noise, gauge)
  })
}

// With `--persist 2`, the third record from a step may be beyond the next one.
fn short_of_step(run: [Orbit], gauge: Gauge) -> [Orbit] {
  if run.size > 2 and not gauge.agree(run[1], run[2]) { run[..2] } else { run }
}

// Whether each record is within `slack` of where drift would have taken the one beside it.
pub fn holds_level(run: [Orbit], quantity: Quantity, slack: F64, gauge: Gauge) -> Bool {
  claim if result and run.size >= 2 {
    not (gauge.compare(run[0], run[1]).offset.of(quantity).abs() > slack)
  }

  for at in 1..run.size {
    if gauge.compare(run[at - 1], run[at]).offset.of(quantity).abs() > slack { return false }
  }

  true
}

// Returns the records of one side that are within reach of the step, with no gap in between.
fn Sides.near(self, side: [Orbit]) -> [Orbit] {
  within_reach = side.first_items(reach)
  gap = waits(within_reach).find_where(wait => @is_gap(wait)) else return within_reach
  within_reach[..gap + 1]
}

pub fn Sides.are_parted_by_gap(self) -> Bool { @is_gap(time_between(@before[0], @after[0])) }

fn Sides.is_gap(self, wait: Duration) -> Bool {
  around = @before.first_items(reach).reversed() + @after.first_items(reach)
  wait > longest_wait and waits(around).any(other => wait > other * 2)
}

fn waits(run: [Orbit]) -> List<Duration> {
  List.filled_by(run.size - 1, at => time_between(run[at], run[at + 1]))
}

pub fn time_between(one: Orbit, other: Orbit) -> Duration {
  max(one.epoch, other.epoch) - min(one.epoch, other.epoch)
}

// Drops each record of a path that's all that shows a step, as one may be once the mix-up beside it
// is gone.
pub fn without_lone_witnesses(take path: List<Int>, orbits: [Orbit], gauge: Gauge) -> List<Int> {
  claim every index in 1..result.size { lone_witness_at(result, index, orbits, gauge) is none }

  var index = 1
  while index < path.size {
    invariant every done in 1..min(index, path.size) {
      lone_witness_at(path, done, orbits, gauge) is none
    }

    if lone_witness_at(path, index, orbits, gauge) is some(side) {
      path.remove(if side == :before { index - 1 } else { index })
      index = max(index - reach, 1)  // It may have seconded the step before.
    } else {
      index += 1
    }
  }

  path
}

// Returns the side of the hop to `path[index]` whose record is all that makes it a step.
fn lone_witness_at(path: [Int], index: Int, orbits: [Orbit], gauge: Gauge) -> Side? {
  if gauge.agree(orbits[path[index - 1]], orbits[path[index]]) { return none }
  Sides.between(path[..index], path[index..], orbits).lone_witness(gauge)
}

// Where two records disagree and the track could take either, its score can't tell which is the
// stray. This keeps the one that's more like the record nearest to it.
pub fn with_better_rivals(take stretch: Stretch, orbits: [Orbit], gauge: Gauge) -> Stretch {
  for index in 1..stretch.size - 1 {
    (previous, next) = (stretch[index - 1], stretch[index + 1])
    around = [orbits[previous], orbits[next]]
    for rival in previous + 1..next {
      if fits_better(orbits[rival], orbits[stretch[index]], around, gauge) {
        stretch[index] = rival
      }
    }
  }

  stretch
}

fn fits_better(rival: Orbit, kept: Orbit, around: [Orbit; 2], gauge: Gauge) -> Bool {
  if track.is_same_epoch(rival.epoch, kept.epoch) { return false }
  if not around.all(each => follows_on(each, rival, gauge)) { return false }

  disputed = gauge.compare(rival, kept).exceeded()
  (rival_miss, kept_miss) = (miss(rival, around, gauge), miss(kept, around, gauge))
  not disputed.is_empty()
    and disputed.all(quantity => rival_miss.of(quantity).abs() < kept_miss.of(quantity).abs())
}

// How far a record is off from the nearer of the two around it.
fn miss(record: Orbit, around: [Orbit; 2], gauge: Gauge) -> Amounts {
  nearer = around.min_by(each => time_between(each, record)) else panic("there are two")
  gauge.compare(nearer, record).offset
}

// Whether two records could be next to each other in a stretch.
pub fn follows_on(one: Orbit, other: Orbit, gauge: Gauge) -> Bool {
  not track.is_same_epoch(one.epoch, other.epoch) and gauge.agree(one, other)
}

// Returns the candidates that could carry a stretch on from `start`.
pub fn chain_from(start: Int, candidates: [Int], orbits: [Orbit], gauge: Gauge) -> List<Int> {
  track.chain(start, candidates, (last, at) => follows_on(orbits[last], orbits[at], gauge))
}
