test "at the scale that fits, the label just reaches the limit, whether it stands off or not" {
  (offset, limit) = (each(0.0, 100.0, 1200.0), each(100.0, 300.0))
  scale = scale_to_fit_down(offset, limit)
  expect (offset * scale + label_distance(scale) + label_reach.y).is_near(limit, 0.001)
}
