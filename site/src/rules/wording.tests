test "insulation is written as a meter shows it" {
  expect insulation(Insulation { megohms: 1000, is_off_scale: true }) == ">1000 MΩ"
  expect insulation(Insulation { megohms: 0.50 }) == "0.5 MΩ"
  expect insulation(Insulation { megohms: 0 }) == "0 MΩ"
}
