// The kinds of arrow that the key marks a position with.
import markup

// Any two marks differ in the darkness of their fill or outline, for a key that's printed in gray.
pub table Mark | fill: Literal | outline: Literal | meaning: Str {
  flock        | "#f4c542"     | "#3d0c06"        | "the real flock"
  fits         | "#1d3f72"     | "#1d3f72"        | "also fits so far"
  ruled_out    | "#fff"        | "#858585"        | "ruled out by what the pilot saw"
}

// In a shared square, an arrow shrinks toward the side that it faces, so that four don't overlap.
pub fn arrow(mark: Mark, x: Int, y: Int, degrees: Int, is_shared: Bool = false) -> Html {
  shape: Literal = if is_shared { "M0-31l10 19h-20z" } else { "M0-22l19 42l-19-11l-19 11z" }
  """
    <path class="{mark}" transform="translate({x} {y}) rotate({degrees})" d="{shape}" fill="{mark.fill}" stroke="{mark.outline}" stroke-width="4" stroke-linejoin="round"/>

    """
}
