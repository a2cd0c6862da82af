import ./paper

test "any two kinds of mark can be told apart in gray" {
  (one, other, is_shared) = (each(Mark.all), each(Mark.all), each(false, true))
  (a, b) = (printed_grays(one, is_shared), printed_grays(other, is_shared))
  if one != other {
    expect max((a.0 - b.0).abs(), (a.1 - b.1).abs()) >= paper.clear_contrast
  }
}

// Those of its fill and its outline.
fn printed_grays(mark: Mark, is_shared: Bool) -> (F64, F64) {
  printed = paper.read(arrow(mark, 0, 0, 0, is_shared).xml())[0]
  (some(fill), some(outline)) =
    (printed.gray_of("fill"), printed.gray_of("stroke")) else panic("a mark lacks a color")
  (fill, outline)
}
