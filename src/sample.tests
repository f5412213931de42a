test "only the old machine's pause, once a prophecy has begun, is a freeze in the middle of it" {
  stage = Stage.reading(1)
  expect freezes_mid_prophecy(Scene { stage, events: [:line("AH"), :pause(:searched, 9)] })
  expect not freezes_mid_prophecy(Scene { stage, events: [:pause(:searched, 9), :line("AH")] })
  expect not freezes_mid_prophecy(Scene { stage, events: [:line("AH"), :pause(:linked, 9)] })
}
