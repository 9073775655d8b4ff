// Does the job of search.stet where there are too many corners to list. It branches on whether a
// plane is passed, and a linear program says whether any permitted weights pass all those chosen.

import ./geometry/number { unit }
import ./geometry/plane { Plane, Point, all_flipped }
import ./geometry/vector { Vector, inner, inner_rises, is_weighting }
import ./misses { OnPlane, Outcome, count_among, is_miss, miss_count, misses_plane }
import ./space { is_within }
import ./witness { find_not_above, find_witness }

part proofs/wide_search

// The weights that pass each plane in `passed`, of which `point` is one. That leaves no weight for
// a criterion that isn't `in_play`. The branch has given up on `misses` planes, and `open` lists
// the rest.
type Branch { passed: List<Plane>, in_play: List<Int>, point: Point, misses: Int, open: List<Int> }

type Search {
  limits: [Plane],
  planes: [Plane],
  on_plane: OnPlane,
  criterion_count: Size,
  fewest: Int,
  best: Point? = none,
  branches: Heap<Branch> = Heap(),
  steps: Int = 0,
}
  claim is_heap(@branches.items(), is_more_promising)
  claim @fewest >= 0 and every branch in @branches.items() { branch.misses >= 0 }

// The search stops dividing once it has taken `max_steps` steps. `start` has to obey the limits.
pub fn fewest_misses(
  limits: [Plane],
  start: Point,
  planes: [Plane],
  on_plane: OnPlane,
  to_beat: Int,
  max_steps: Int,
) -> Outcome {
  require to_beat >= 0
  claim result.bound >= 0
  claim every x: Vector {
    if is_within(x.entries, limits, start.parts.size) {
      result.bound <= miss_count(x.entries, planes, on_plane)
    }
  }

  var search = Search {
    limits,
    planes,
    on_plane,
    criterion_count: start.parts.size,
    fewest: to_beat,
  }

  all = List.filled_by(planes.size, at => at)
  in_play = List.filled_by(start.parts.size, at => at)
  search.examine(Branch { passed: [], in_play, point: start, misses: 0, open: all })

  while search.branches.peek()?.misses is some(least) and least < search.fewest {
    invariant every x: Vector {
      if is_within(x.entries, limits, start.parts.size) { search.covers(x.entries) }
    }

    if search.steps >= max_steps {
      return Outcome { point: search.best_clear_of_ties(), bound: least }
    }

    search.divide_first()
  }

  Outcome { point: search.best_clear_of_ties(), bound: search.fewest }
}

// As in search.stet, the fewest misses come first, and then the branch that's nearer to being
// settled. But a plane stays open here once it's passed, so branches with the same misses have as
// many open planes. It's the passed ones that show how far a branch has come.
fn is_more_promising(a: Branch, b: Branch) -> Bool {
  (a.misses, -a.passed.size) < (b.misses, -b.passed.size)
}

fn Search.divide_first(edit self) {
  claim @has_same_task(old self)
  claim every x: Vector {
    if is_within(x.entries, @limits, @criterion_count) and (old self).covers(x.entries) {
      @covers(x.entries)
    }
  }

  branch = @branches.pop(is_more_promising) else panic("the caller saw a branch")
  @steps += @steps_to_divide(branch)

  // Where many scores tie or are 0, many planes have no weights below them, and at best some on
  // them. It pays to settle those together.
  underneath = branch.open.filter(at => is_underneath(@planes[at], branch.in_play))
  if underneath.size > 1 and @on_plane is :misses {
    @give_up_underneath(branch)
  } else {
    cut = @cut_on_criterion(underneath, branch.in_play) else @cut_on_furthest(branch)
    @divide(branch, cut)
  }
}

// If being on a plane misses it, no weights pass the planes that are underneath them all.
fn Search.give_up_underneath(edit self, take branch: Branch) {
  proved require branch.misses >= 0, @on_plane is :misses
  claim @has_same_task(old self)
  claim every x: Vector {
    if (old self).covers(x.entries) or branch.covers(x.entries, @planes, @on_plane) {
      @covers(x.entries)
    }
  }

  var open = List<Int>()
  for done, at in branch.open {
    invariant every x: Vector {
      if is_among(x.entries, branch.in_play) {
        count_among(x.entries, open, @planes, @on_plane) + done - open.size
          == count_among(x.entries, branch.open[..done], @planes, @on_plane)
      }
    }

    if not is_underneath(@planes[at], branch.in_play) { open.push(at) }
  }

  misses = branch.misses + branch.open.size - open.size
  @branches.push(Branch { ..branch, misses, open }, is_more_promising)
}

// One half has to pass the cut. The other misses it, so it gives up on every plane that's at least
// as high, such as those of rivals with the same scores. Any cut would give the right answer.
fn Search.divide(edit self, take branch: Branch, cut: Plane) {
  proved require branch.misses >= 0
  claim @has_same_task(old self)
  claim every x: Vector {
    if is_within(x.entries, @limits, @criterion_count)
        and ((old self).covers(x.entries) or branch.covers(x.entries, @planes, @on_plane)) {
      @covers(x.entries)
    }
  }

  passed = branch.passed + [cut]
  open = @open_after_missing(cut, branch)
  misses = branch.misses + branch.open.size - open.size

  if find_passing(@limits, passed, @on_plane, @criterion_count) is some(point) {
    in_play = in_play_after_passing(cut, branch.in_play)
    @examine(Branch { passed, in_play, point, misses: branch.misses, open: branch.open })
  }

  @branches.push(Branch { ..branch, misses, open }, is_more_promising)
}

// Leaves out the open planes that are missed wherever the cut is.
fn Search.open_after_missing(self, cut: Plane, branch: Branch) -> List<Int> {
  claim result.size <= branch.open.size
  claim every x: Vector {
    if is_among(x.entries, branch.in_play) and misses_plane(x.entries, cut, @on_plane) {
      x.entries.size != cut.factors.size
        or count_among(x.entries, result, @planes, @on_plane) + branch.open.size - result.size
          == count_among(x.entries, branch.open, @planes, @on_plane)
    }
  }

  var open = List<Int>()
  for done, at in branch.open {
    invariant every x: Vector {
      if is_among(x.entries, branch.in_play) and misses_plane(x.entries, cut, @on_plane) {
        x.entries.size != cut.factors.size
          or count_among(x.entries, open, @planes, @on_plane) + done - open.size
            == count_among(x.entries, branch.open[..done], @planes, @on_plane)
      }
    }

    if not is_as_high(@planes[at], cut, branch.in_play) { open.push(at) }
  }

  open
}

// Returns true if the plane's factor is at least the other's for each criterion in play.
fn is_as_high(plane: Plane, other: Plane, in_play: [Int]) -> Bool {
  require plane.factors.size == other.factors.size
  claim every x: Vector {
    if result and is_among(x.entries, in_play) and x.entries.size == other.factors.size {
      inner(other.vector(), x.entries) <= inner(plane.vector(), x.entries)
    }
  } by {
    inner_rises(other.vector(), plane.vector(), x.entries)
  }

  in_play.all(at => plane.factors[at].compare(other.factors[at]) >= 0)
}

// Returns true if no weights on the criteria in play are below the plane.
fn is_underneath(plane: Plane, in_play: [Int]) -> Bool {
  claim every x: Vector {
    if result and is_among(x.entries, in_play) { inner(plane.vector(), x.entries) >= 0 }
  } by {
    none_is_below(x.entries, plane, in_play)
  }

  in_play.all(at => plane.factors[at].sign() >= 0)
}

// If no weights are below the cut, they can only pass it by giving nothing to its criteria.
fn in_play_after_passing(cut: Plane, in_play: [Int]) -> List<Int> {
  claim every x: Vector {
    if is_among(x.entries, in_play)
        and x.entries.size == cut.factors.size
        and inner(cut.vector(), x.entries) <= 0 {
      is_among(x.entries, result)
    }
  } by {
    criteria_drop_out(x.entries, cut, in_play)
  }

  if not is_underneath(cut, in_play) { return in_play }

  in_play.filter(at => cut.factors[at].sign() == 0)
}

// Returns the open plane that the branch's point misses by the most. That one is the likeliest to
// be out of reach, so a cut along it may end a half at once.
fn Search.cut_on_furthest(self, branch: Branch) -> Plane {
  chosen = branch.open.max_by(at => {
    (is_miss(@planes[at].side(branch.point), @on_plane), @planes[at].rough_height(branch.point))
  })

  @planes[chosen else panic("a branch with no open planes can't beat its own point")]
}

// If several planes are underneath, this finds the criterion on which any weight misses the most of
// them. It returns the plane where that criterion has no weight, so that one cut settles them.
fn Search.cut_on_criterion(self, underneath: [Int], in_play: [Int]) -> Plane? {
  if underneath.size <= 1 { return none }

  counts = in_play.map(criterion => {
    underneath.count(at => @planes[at].factors[criterion].sign() > 0)
  })

  most = try counts.find_max_by(count => count)
  if counts[most] == 0 { none } else { Plane(unit(in_play[most], @criterion_count)) }
}

// An estimate, which makes a step take about as long as one of search.stet's. A linear program
// takes a few pivots for each criterion, and each pivot goes through every condition and every ray.
// The cut is one more condition than the branch has passed.
fn Search.steps_to_divide(self, branch: Branch) -> Int {
  rows = @limits.size + branch.passed.size + 1 + @criterion_count
  4 * @criterion_count * @criterion_count * rows + 2 * @planes.size
}

// Tries the branch's point, and keeps the branch.
fn Search.examine(edit self, take branch: Branch) {
  proved require branch.misses >= 0
  claim @has_same_task(old self)
  claim every x: Vector {
    if (old self).covers(x.entries) or branch.covers(x.entries, @planes, @on_plane) {
      @covers(x.entries)
    }
  }

  count = @planes.count(plane => is_miss(plane.side(branch.point), @on_plane))
  if count < @fewest { (@fewest, @best) = (count, branch.point) }
  @branches.push(branch, is_more_promising)
}

// A linear program stops on the planes that it only has to reach, where the item ties with rivals
// and no round weights will do. This returns a point that's below them all, if there is one.
fn Search.best_clear_of_ties(self) -> Point? {
  point = try @best
  if @on_plane is :misses or @planes.all(plane => plane.side(point) != 0) { return point }

  passed = @planes.filter(plane => plane.side(point) <= 0)
  find_passing(@limits, passed, :misses, @criterion_count) else point
}

// Returns permitted weights that pass all the planes, or none if there aren't any.
fn find_passing(
  limits: [Plane],
  planes: [Plane],
  on_plane: OnPlane,
  criterion_count: Size,
) -> Point? {
  require planes.all(plane => plane.factors.size == criterion_count)
  claim every x: Vector {
    if is_within(x.entries, limits, criterion_count) and passes_all(x.entries, planes, on_plane) {
      result is not none
    }
  }

  match on_plane {
    :misses => find_witness(limits, all_flipped(planes), criterion_count)
    :passes => find_not_above(limits, planes, criterion_count)
  }
}
