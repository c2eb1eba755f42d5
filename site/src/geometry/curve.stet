// The spline, cut into short straight segments. The same segments are searched for crossings and
// drawn, so the picture and the code can't be about different curves.
import ./spline { Span }
import ./vector { Vector, blend }

const segment_length = 6.0

// A place on the curve. `along` is the distance traveled from the first control point, and
// `parameter` counts spans, so that 2.5 is halfway between the points whose indexes are 2 and 3.
pub data Place { spot: Vector, along: F64, parameter: F64 }

pub data Segment { start: Place, end: Place }

// The segments are shared, since copying them took half the time of a drag.
pub type Curve { pub readonly segments: Frozen<List<Segment>>, pub readonly length: F64 }

pub fn Curve.new(spans: [Span]) -> Curve {
  var segments = List<Segment>()
  var start = Place { spot: spans[0].start, along: 0.0, parameter: 0.0 }
  for index, span in spans {
    count = (span.length_bound() / segment_length).to_int_clamped(6, 100)
    for step in 1..=count {
      t = F64(step) / F64(count)
      spot = span.at(t)
      end = Place {
        spot,
        along: start.along + start.spot.distance(spot),
        parameter: F64(index) + t,
      }

      segments.push(Segment { start, end })
      start = end
    }
  }

  Curve { segments: Frozen.of(segments), length: start.along }
}

pub fn Curve.start(self) -> Place { @segments[0].start }

pub fn Segment.step(self) -> Vector { @end.spot.minus(@start.spot) }

pub fn Segment.sine_to(self, other: Segment) -> F64 { @step().unit().cross(other.step().unit()) }

pub fn Segment.at(self, fraction: F64) -> Place {
  Place {
    spot: @start.spot.toward(@end.spot, fraction),
    along: blend(@start.along, @end.along, fraction),
    parameter: blend(@start.parameter, @end.parameter, fraction),
  }
}

pub fn Segment.nearest(self, spot: Vector) -> Place {
  @at(spot.fraction_between(@start.spot, @end.spot))
}

pub fn Curve.nearest(self, spot: Vector) -> Place {
  places = @segments.map(segment => segment.nearest(spot))
  places.min_by(place => place.spot.distance(spot)) else panic("a curve has segments")
}

// `along` may be negative, or more than one lap.
pub fn Curve.at(self, along: F64) -> Place {
  wrapped = wrap(along, @length)
  segment = @segments[@segments.partition_point(segment => segment.end.along < wrapped)]
  segment.at((wrapped - segment.start.along) / max(segment.end.along - segment.start.along, 1e-12))
}

pub fn Curve.at_parameter(self, parameter: F64) -> Place {
  segment = @segments[@segments.partition_point(segment => segment.end.parameter < parameter)]
  segment.at(
    (parameter - segment.start.parameter) / (segment.end.parameter - segment.start.parameter)
  )
}

pub fn Curve.direction_at(self, along: F64) -> Vector {
  @at(along + 1.0).spot.minus(@at(along - 1.0).spot).unit()
}

// The piece of the curve between two distances, either of which may be in the lap before or after.
pub fn Curve.between(self, from: F64, to: F64) -> List<Vector> {
  var spots: List<Vector> = [@at(from).spot]
  for lap_start in [-@length, 0.0, @length] {
    first = @segments.partition_point(segment => lap_start + segment.end.along <= from)
    for segment in @segments[first..] {
      if lap_start + segment.end.along >= to { break }
      spots.push(segment.end.spot)
    }
  }

  spots.push(@at(to).spot)
  spots
}

// Brings a position on a loop into the range from 0 to `lap`.
pub fn wrap(position: F64, lap: F64) -> F64 {
  (position - (position / lap).floor() * lap).clamp(0.0, lap)
}

// The distance between two positions on a loop, by the shorter way round.
pub fn gap(a: F64, b: F64, lap: F64) -> F64 {
  ahead = wrap(a - b, lap)
  min(ahead, lap - ahead)
}
