// The one shape by which names, arrows and mice are kept apart on the glacier.
import ./brush { Spot }

// A circle, or one that's been stretched by `stretch` to each side.
pub data Area { center: Spot, stretch: F64 = 0.0, radius: F64 = 0.0 }

// The space between the two, which is negative if they overlap.
pub fn Area.gap_to(self, other: Area) -> F64 {
  across = max((@center.x - other.center.x).abs() - @stretch - other.stretch, 0.0)
  down = @center.y - other.center.y
  (across * across + down * down).sqrt() - @radius - other.radius
}

// A large herd needs very many of these sums, so this one stops once it has reached a limit.
pub fn Area.overlap_with(self, others: [Area], limit: F64) -> F64 {
  var overlap = 0.0
  for other in others {
    if (@center.y - other.center.y).abs() >= @radius + other.radius { continue }
    overlap += max(-@gap_to(other), 0.0)
    if overlap >= limit { break }
  }

  overlap
}
