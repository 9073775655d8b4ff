// Finds the point in a region that misses the fewest planes, by branch and bound. It cuts the
// region into pieces, and settles each plane by looking at a piece's corners.

import ./geometry/plane { Plane, Point }
import ./geometry/region { Region }
import ./geometry/shape { corner_reaches_down, cut_keeps_walls, rises_with_cut }
import ./geometry/vector { Vector, flip_negates, inner, scaled }
import ./misses { OnPlane, Outcome, count_among, is_miss, miss_count, misses_plane }

part proofs/search

// A piece of the region that's still to be searched. It has `misses` planes that count against all
// of it. `open` lists those that only some of it misses, and `touching` those of them that it only
// passes on its boundary. Both hold positions in the search's `planes`.
type Piece { region: Region, misses: Int, open: List<Int>, touching: List<Int> }

type Search {
  planes: [Plane],
  on_plane: OnPlane,
  fewest: Int,
  best: Point? = none,
  pieces: Heap<Piece> = Heap(),
  steps: Int = 0,
}
  claim is_heap(@pieces.items(), is_more_promising)
  claim @fewest >= 0 and every piece in @pieces.items() { piece.misses >= 0 }

// The search stops dividing once it has taken `max_steps` steps. A step compares a corner with a
// plane or with another corner. The region mustn't be empty.
pub fn fewest_misses(
  region: Region,
  planes: [Plane],
  on_plane: OnPlane,
  to_beat: Int,
  max_steps: Int,
) -> Outcome {
  require to_beat >= 0
  claim result.bound >= 0
  claim every x: Vector {
    if region.shape.holds(x.entries) { result.bound <= miss_count(x.entries, planes, on_plane) }
  }

  var search = Search { planes, on_plane, fewest: to_beat }
  all = List.filled_by(planes.size, at => at)
  search.examine(region, 0, all, missed_cut: none)

  while search.pieces.peek()?.misses is some(least) and least < search.fewest {
    invariant every x: Vector {
      if region.shape.holds(x.entries) { search.covers(x.entries) }
    }

    if search.steps >= max_steps { return Outcome { point: search.best, bound: least } }
    search.divide_first()
  }

  Outcome { point: search.best, bound: search.fewest }
}

// The fewest misses come first, since that count bounds the whole search. Of two that are level,
// the one with fewer open planes is nearer to being settled.
fn is_more_promising(a: Piece, b: Piece) -> Bool {
  (a.misses, a.open.size) < (b.misses, b.open.size)
}

fn Search.divide_first(edit self) {
  claim identical(@planes, old @planes), @on_plane == old @on_plane
  claim every x: Vector {
    if (old self).covers(x.entries) { @covers(x.entries) }
  }

  piece = @pieces.pop(is_more_promising) else panic("the caller saw a piece")
  @divide(piece)
}

// Points on the plane are in both halves, and are counted as missing it in only one. So each point
// is in some piece that counts it rightly.
fn Search.divide(edit self, take piece: Piece) {
  proved require piece.misses >= 0
  claim identical(@planes, old @planes), @on_plane == old @on_plane
  claim every x: Vector {
    if (old self).covers(x.entries) or piece.covers(x.entries, @planes, @on_plane) {
      @covers(x.entries)
    }
  }

  spec whole = piece
  corner_count = piece.region.corners.size
  @steps += corner_count * (piece.open.size + corner_count)

  cut = @choose_cut(piece)
  place = piece.open.find(cut) else panic("a cut is along an open plane")
  _ = piece.open.swap_remove(place)
  halves = piece.region.split(@planes[cut])
  proof halves_cover(whole, place, halves.below, halves.above, @planes, @on_plane)
  @examine(halves.below, piece.misses, piece.open, missed_cut: none)
  @examine(halves.above, piece.misses + 1, piece.open, missed_cut: cut)
}

// Touching planes are worth a cut once a piece has at most this many misses to spare for each.
const spare_misses_per_touch = 4

// Returns the position of the open plane to cut along. Any would give the right answer. With many
// misses to spare, a cut through the middle settles the most planes. With few, it's better to take
// a plane that most of the piece misses, since that side is soon discarded. The blend of the two
// was tuned on the benchmark.
fn Search.choose_cut(self, piece: Piece) -> Int {
  spare_misses = @fewest - piece.misses
  if piece.touching.size * spare_misses_per_touch >= spare_misses {
    if @widest_touch(piece) is some(cut) { return cut }
  }

  criterion_count = F64(piece.region.corners[0].point.parts.size)
  ideal = criterion_count / (F64(spare_misses) + 2.0 * criterion_count)
  chosen = piece.open.min_by(at => {
    offset = offset_from(@planes[at], piece.region) else return F64.infinity()
    (offset - ideal).abs()
  })

  chosen else panic("a piece with no open planes was kept")
}

// Where scores tie, many planes touch a piece on the same face, and keep its count of misses far
// too low. A cut along one of them parts that face from the rest, which then misses them all. This
// returns the position of the touching plane that has the most corners on it.
fn Search.widest_touch(self, piece: Piece) -> Int? {
  piece.touching.max_by(at => {
    piece.region.corners.count(corner => @planes[at].side(corner.point) == 0)
  })
}

// Returns roughly how far the region's middle is above the plane, as a share of the region's
// height. Returns none if the plane cuts off next to nothing.
fn offset_from(plane: Plane, region: Region) -> F64? {
  var low = 0.0, high = 0.0, sum = 0.0
  for corner in region.corners {
    height = plane.rough_height(corner.point)
    (low, high, sum) = (min(low, height), max(high, height), sum + height)
  }

  if low >= -plane.tolerance { return none }
  sum / F64(region.corners.size) / (high - low)
}

// Settles what it can of the planes that were open, tries one point, and keeps the piece if it
// might hold a better one. If the piece is the upper half of a cut, `missed_cut` is that plane's
// position. The piece then only stands for points that miss it, since the other half has the rest.
fn Search.examine(
  edit self,
  take region: Region,
  earlier_misses: Int,
  unsettled: [Int],
  missed_cut: Int?,
) {
  proved require earlier_misses >= 0
  claim identical(@planes, old @planes), @on_plane == old @on_plane
  claim every x: Vector {
    if (old self).covers(x.entries)
        or (is_counted_fairly(x.entries, region, earlier_misses, unsettled, @planes, @on_plane)
          and misses_cut(x.entries, missed_cut, @planes, @on_plane)) {
      @covers(x.entries)
    }
  }

  @steps += region.corners.size * unsettled.size
  var misses = earlier_misses, open = List<Int>(), touching = List<Int>()
  open.reserve(unsettled.size)
  for done, at in unsettled {
    invariant every x: Vector {
      if region.shape.holds(x.entries) and misses_cut(x.entries, missed_cut, @planes, @on_plane) {
        misses
            + count_among(x.entries, open, @planes, @on_plane)
            + count_among(x.entries, unsettled[done..], @planes, @on_plane)
          <= earlier_misses + count_among(x.entries, unsettled, @planes, @on_plane)
      }
    }

    if misses >= @fewest { return }

    match @verdict(region, @planes[at], missed_cut) {
      :passes => {}
      :misses => misses += 1
      :open => open.push(at)
      :touches => {
        touching.push(at)
        open.push(at)
      }
    }
  }

  point = region.inner_point()
  var count = misses
  for at in open {
    if count >= @fewest { break }
    count += Int(is_miss(@planes[at].side(point), @on_plane))
  }

  if count < @fewest { (@fewest, @best) = (count, point) }
  if misses < @fewest {
    @pieces.push(Piece { region, misses, open, touching }, is_more_promising)
  }
}

type Verdict = passes | misses | open | touches

// If being on a plane is a miss, the best points fill an open set, so a piece's boundary can be
// ignored. Otherwise the best point may be a lone corner, so a plane that only touches isn't
// settled.
fn Search.verdict(self, region: Region, plane: Plane, missed_cut: Int?) -> Verdict {
  claim if result is :misses {
    every x: Vector {
      if region.shape.holds(x.entries) and misses_cut(x.entries, missed_cut, @planes, @on_plane) {
        misses_plane(x.entries, plane, @on_plane)
      }
    }
  }

  var lowest = 1, highest = -1
  for corner in region.corners {
    invariant lowest >= 0 or highest <= 0

    side = plane.side(corner.point)
    (lowest, highest) = (min(lowest, side), max(highest, side))
    if lowest < 0 < highest { return :open }
  }

  proof no_point_is_lower(region, plane.vector(), lowest)
  if is_miss(lowest, @on_plane) { return :misses }
  if highest <= 0 { return :passes }

  is_missed = missed_cut is some(cut) and only_touches_on(@planes[cut], region, plane)
  if is_missed { :misses } else { :touches }
}

// Returns true if the region is nowhere below the plane, and only touches it on or below `cut`.
fn only_touches_on(cut: Plane, region: Region, plane: Plane) -> Bool {
  claim every x: Vector {
    if result and region.shape.holds(x.entries) and inner(cut.vector(), x.entries) > 0 {
      inner(plane.vector(), x.entries) > 0
    }
  } by {
    rises_with_cut(region.shape, region.points(), x.entries, cut.vector(), plane.vector())
  }

  region.corners.all(corner => plane.side(corner.point) >= max(cut.side(corner.point), 0))
}
