// Picks the records that tell the simplest story: as many as possible, with as few steps as
// possible.
//
// Each record on the track earns two points, and each step between records that disagree costs one
// point less than `persist` records earn. So a new orbit is only worth stepping to if it holds for
// `persist` records, and a single stray never is.
import ./settings { Persist }

// The positions of records, in order, each of which agrees with the one before it.
pub type Stretch = List<Int>

// Records closer together than this are issues of one observation, and the track takes just one.
const same_epoch = 1m

// How far back to look for a record that agrees. It only matters where nothing agrees for a long
// time, and keeps the search from taking quadratic time there.
const lookback = 200

pub fn is_same_epoch(one: Moment, other: Moment) -> Bool {
  max(one, other) - min(one, other) < same_epoch
}

// The best track that ends at some record.
data Ending { score: Int, previous: Int? }

// `epochs` are in order, and `agree` takes two positions in it, the earlier first.
pub fn follow(epochs: [Moment], persist: Persist, agree: fn(Int, Int) -> Bool) -> List<Stretch> {
  // A step that needs more records than there are is out of reach at any cost.
  step_cost = 2 * min(persist, epochs.size + 1) - 1
  var endings = List<Ending>()
  var leaders = List<Int>()  // the position of the best ending so far, after each record
  var earlier = 0            // how many records can come before this one

  for at, epoch in epochs {
    while not is_same_epoch(epochs[earlier], epoch) { earlier += 1 }

    var best = Ending { score: 0, previous: none }
    if leaders.get(earlier - 1) is some(leader) and endings[leader].score > step_cost {
      best = Ending { score: endings[leader].score - step_cost, previous: leader }
    }

    for from in reverse max(earlier - lookback, 0)..earlier {
      if endings[leaders[from]].score <= best.score { break }
      if endings[from].score > best.score and agree(from, at) {
        best = Ending { score: endings[from].score, previous: from }
      }
    }

    endings.push(Ending { ..best, score: best.score + 2 })
    leader = leaders.last() else at
    leaders.push(if endings[at].score >= endings[leader].score { at } else { leader })
  }

  var path = List<Int>(), next = leaders.last()
  while next is some(at) {
    path.push(at)
    next = endings[at].previous
  }

  split(path.reversed(), agree)
}

// Cuts a path wherever two records in a row disagree.
pub fn split(path: [Int], agree: fn(Int, Int) -> Bool) -> List<Stretch> {
  var stretches = List<Stretch>()
  for index, at in path {
    if index == 0 or not agree(path[index - 1], at) { stretches.push([]) }
    stretches[stretches.size - 1].push(at)
  }

  stretches
}

// Walks from `start` through the candidates, and returns each that follows from the last one taken.
pub fn chain(start: Int, candidates: [Int], follows: fn(Int, Int) -> Bool) -> List<Int> {
  var links = List<Int>()
  for at in candidates {
    if follows(links.last() else start, at) { links.push(at) }
  }

  links
}

// Returns the positions between two others, in order.
pub fn between(earlier: Int, later: Int) -> List<Int> {
  List.filled_by(later - earlier - 1, n => earlier + 1 + n)
}
