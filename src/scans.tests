test "only wavelengths that every scan has are common, and they come out in order" {
  scans: Scans = Map.of_pairs([
    (1000, Map.of_pairs([(280, 0.1), (230, 0.1), (260.5, 0.1), (300, 0.1)])),
    (200, Map.of_pairs([(220, 0.1), (260.5, 0.1), (280, 0.1), (300, 0.1)])),
    (50, Map.of_pairs([(230, 0.1), (280, 0.1), (260.5, 0.1)])),
  ])

  expect common_wavelengths(scans) == [260.5, 280]
  expect has_common_wavelength(scans)
}

test "scans of different ranges have nothing in common" {
  scans: Scans =
    Map.of_pairs([(1000, Map.of_pairs([(260, 0.1)])), (200, Map.of_pairs([(260.001, 0.1)]))])

  expect common_wavelengths(scans).is_empty()
  expect not has_common_wavelength(scans)
}
