// The shapes that the hagfish is drawn with.
import math { pi }
import ../rules/body { Body, link_count }
import ../shapes/plane { Point, ease }

// A stretch of the body, between two joints.
pub data Strand { from: Int, to: Int }

// A strand is too short to cross itself.
const longest_strand = 24

// Cuts the body wherever it rises or dips, and sorts the strands from the lowest to the highest.
// Painting them in that order shows each over and under.
pub fn strands(body: Body) -> List<Strand> {
  var cut = List<Strand>(), from = 0
  for to in 1..=link_count {
    if to == link_count or to - from == longest_strand or level(body, to) != level(body, from) {
      cut.push(Strand { from, to })
      from = to
    }
  }

  cut.sorted_by(strand => level(body, strand.from))
}

fn level(body: Body, joint: Int) -> Int { body.joints[joint].height.floor().to_int_clamped() }

// Half of the body's width. It swells a little at the head, and tapers to the tail.
pub fn girth(joint: Int) -> F64 {
  head = 1.6 * (1.0 - ease(F64(joint - 3) / 9.0))
  (8.8 + head) * (0.14 + 0.86 * min(F64(link_count - joint) / 34.0, 1.0).sqrt())
}

pub fn gloss_width(joint: Int) -> F64 { max(girth(joint) - 6.0, 0.0) * 0.3 }

pub const fin_start = link_count - 36

pub fn fin_width(joint: Int) -> F64 {
  part = max(F64(joint - fin_start) / F64(link_count - fin_start), 0.0)
  girth(joint) + 14.0 * (pi * part * part * part).sin().abs().sqrt() * part
}

// The outline of a ribbon that runs down a strand. It runs on by `overlap` at each end, to hide
// the seam in the ribbon that's under it.
pub fn ribbon(body: Body, strand: Strand, overlap: F64, half_width: fn(Int) -> F64) -> List<Point> {
  var left = List<Point>(), right = List<Point>()
  for i, at in midline(body, strand, overlap) {
    side = body.direction_at(strand.from + i).perpendicular() * half_width(strand.from + i)
    left.push(at + side)
    right.push(at - side)
  }

  left + right.reversed()
}

fn midline(body: Body, strand: Strand, overlap: F64) -> List<Point> {
  var points = body.joints[strand.from..=strand.to].map(joint => joint.at)
  points[0] -= body.direction_at(strand.from) * overlap
  points[strand.to - strand.from] += body.direction_at(strand.to) * overlap
  points
}

// The slime glands run in a row down the flank.
pub fn pores(body: Body, strand: Strand) -> List<Point> {
  var found = List<Point>()
  for joint in max(strand.from, 6)..=min(strand.to, fin_start + 20) {
    side = body.direction_at(joint).perpendicular()
    if joint % 2 == 0 {
      found.push(body.joints[joint].at + side * (girth(joint) * 0.62))
    }
  }

  found
}
