// How hard a puzzle is.
import ./grid { Heading, MapSize, Point }

// The first entry leaves from min_starts to max_starts candidates: enough to need the rest of the
// diary, and few enough to track with a pencil.
pub table Level | map_size: MapSize | legs: Size | min_starts: Size | max_starts: Size {
  easy          | 6                 | 3          | 5                | 8
  medium        | 8                 | 5          | 9                | 14
  hard          | 10                | 7          | 16               | 24
}

// The compass points that sightings may use.
pub fn Level.points(self) -> List<Point> {
  match self {
    :easy => Heading.all.map(heading => heading.point)
    :medium | :hard => copy Point.all[..]
  }
}
