test "one rim and one surface serve for both tubs" {
  layout = Layout(F32(each(0.5, 1.9)))
  tank = layout.tank(each(Tub.all))
  expect tank.rim == layout.rim() and tank.surface() == layout.surface()
}
