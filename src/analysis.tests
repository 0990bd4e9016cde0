import random
import vectors { vec3 }
import ./attitude { Angle }
import ./layers { Degrees, Dip, Layer, Strike }

fn analysis_of(readings: [(Strike, Dip)], tolerance: Tolerance = default_tolerance) -> Analysis {
  var poles = PoleSum {}
  for (strike, dip) in readings { poles = poles.plus(Layer { strike, dip }.pole()) }
  analyze(poles, tolerance)
}

test "one layer is its own mean, and has no fold axis" {
  analysis = analysis_of([(123.4, 56.7)], each(Tolerance(0), default_tolerance))
  expect (analysis.largest, analysis.middle, analysis.smallest) == (1, 0, 0)
  expect analysis.mean_plane == :found(:dipping(123.4, 56.7))
  expect analysis.fold_axis == :withheld
}

test "near-vertical layers that lean both ways average to a vertical one" {
  expect analysis_of([(40, 88), (220, 88)]).mean_plane == :found(:dipping(40, 90))
  expect analysis_of([(40, 89), (220, 85)]).mean_plane == :found(:dipping(220, 88))
}

test "strikes on both sides of north average to north" {
  expect analysis_of([(359, 40), (1, 40)]).mean_plane == :found(:dipping(0, 40))
}

test "limbs at right angles have a fold axis and no mean plane" {
  analysis = analysis_of([(30, 45), (210, 45)], 0)
  expect analysis.mean_plane == :withheld
  expect analysis.fold_axis == :found(:plunging(30, 0))
}

test "three perpendicular layers have neither" {
  analysis = analysis_of([(17, 35), (197, 55), (107, 90)], 0)
  expect analysis.mean_plane == :withheld and analysis.fold_axis == :withheld
}

test "a gap that equals the tolerance is withheld" {
  limbs: List<(Strike, Dip)> = [(0, 30), (180, 30)]  // The eigenvalues are 0.75, 0.25 and 0.
  expect analysis_of(limbs, 0.249999999).fold_axis == :found(:plunging(0, 0))
  expect analysis_of(limbs, 0.25).fold_axis == :withheld
  expect analysis_of(limbs, 0.499999999).mean_plane == :found(:horizontal)
  expect analysis_of(limbs, 0.5).mean_plane == :withheld
}

// The layer that holds a line and is turned about it by `roll`. With no roll, the line runs
// straight down its dip.
fn layer_around(trend: Int, plunge: Int, roll: Int) -> (Strike, Dip) {
  (t, p, r) = (F64(trend).to_radians(), F64(plunge).to_radians(), F64(roll).to_radians())
  up = vec3(p.sin() * t.cos(), p.sin() * t.sin(), -p.cos())
  normal = up.scale(r.cos()) + vec3(-t.sin(), t.cos(), 0.0).scale(r.sin())
  dip_direction = normal.y.atan2(normal.x).to_degrees()
  (degrees((dip_direction - 90.0).floor_mod(360.0)), degrees((-normal.z).acos().to_degrees()))
}

fn degrees(angle: F64) -> Degrees {
  Degrees.from_float(angle, :half_even) else panic("it's finite")
}

test "a fold that's built around an axis gives that axis back" {
  for trend in 0..360 by 7 {
    for plunge in 1..90 by 4 {
      analysis = analysis_of([-40, -15, 0, 15, 40].map(roll => layer_around(trend, plunge, roll)))
      expect analysis.fold_axis == :found(:plunging(Angle(trend), Angle(plunge)))
      expect analysis.mean_plane == :found(:dipping(Angle((trend + 270) % 360), Angle(plunge)))
    }
  }
}

test "the eigenvalues of any layers add up to 1" (
  first: (Strike, Dip),
  others: List<(Strike, Dip)>,
) {
  analysis = analysis_of([first] + others)
  expect (analysis.largest + analysis.middle + analysis.smallest - 1).abs() <= 0.000000001
}

// Three perpendicular layers' poles are the eigenvectors, and their shares of the readings are the
// eigenvalues. So these counts cover every balance from one tight cluster to an even scatter.
test "scattered layers give the commonest one's plane and the rarest one's pole" {
  perpendicular: List<(Strike, Dip)> = [(17, 35), (197, 55), (107, 90)]
  planes: List<Plane> = [:dipping(17, 35), :dipping(197, 55), :dipping(107, 90)]
  poles: List<Line> = [:plunging(287, 55), :plunging(107, 35), :plunging(17, 0)]

  for first in 1..=12 {
    for second in 0..=12 {
      for third in 0..=12 {
        counts = [first, second, third]
        readings = [0, 1, 2].flat_map(at => List.filled(counts[at], perpendicular[at]))
        ranked = [0, 1, 2].sorted_by(at => counts[at])
        (rarest, middle, commonest) = (ranked[0], ranked[1], ranked[2])

        analysis = analysis_of(readings, 0)
        expect analysis.mean_plane
          == if counts[commonest] == counts[middle] { :withheld } else { :found(planes[commonest]) }
        expect analysis.fold_axis
          == if counts[rarest] == counts[middle] { :withheld } else { :found(poles[rarest]) }
      }
    }
  }
}

// Perpendicular layers have exact eigenvalues, as above. With these totals, many of their gaps can
// be written as a tolerance, even where the eigenvalues themselves have too many places.
test "a tolerance that just covers the true gap withholds, and one just below it doesn't" {
  var rng = random.new(1)
  for _ in 0..1000 {
    total = (1 << (2 + rng.below(11))) * [1, 5][rng.below(2)]
    first = rng.below(total + 1)
    second = rng.below(total - first + 1)
    counts = [first, second, total - first - second].sorted()

    (strike, dip) = (Degrees(rng.below(180)), Degrees(rng.below(91)))
    perpendicular: List<Layer> = [
      Layer { strike, dip },
      Layer { strike: strike + 180, dip: 90 - dip },
      Layer { strike: strike + 90, dip: 90 },
    ]

    var poles = PoleSum {}
    for at, layer in perpendicular {
      pole = layer.pole()
      for _ in 0..counts[at] { poles = poles.plus(pole) }
    }

    (plane_lead, axis_lead) = (counts[2] - counts[1], counts[1] - counts[0])
    expect analyze(poles, at_least(plane_lead, total)).mean_plane is :withheld
    expect analyze(poles, at_least(axis_lead, total)).fold_axis is :withheld
    if plane_lead > 0 {
      expect analyze(poles, just_below(plane_lead, total)).mean_plane is :found(_)
    }

    if axis_lead > 0 {
      expect analyze(poles, just_below(axis_lead, total)).fold_axis is :found(_)
    }
  }
}

fn at_least(part: Int, total: Int) -> Tolerance {
  Tolerance.units((part * 1_000_000_000).ceil_div(total))
}

fn just_below(part: Int, total: Int) -> Tolerance {
  Tolerance.units(part * 1_000_000_000 / total - 1)
}
