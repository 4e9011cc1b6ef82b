test "a guess reads as its nearest tenth, or as the highest rating if that's lower" {
  for highest in 0..=10_000 {
    for hundredths in max(highest - 12, 0)..=highest + 12 {
      figure = guess(hundredths, Scale { lowest: 0, highest }).strip_prefix("A guess of ")
      tenths = (hundredths + 5) / 10
      if 10 * tenths <= highest {
        expect figure == "{tenths / 10}.{tenths % 10}"
      } else {
        expect figure?.to_float() == F64(highest) / 100.0
      }
    }
  }
}
