test "a refusal says which input to mend" {
  expect "{Refusal.conflicting_measurements(2, 7)}"
    == "measurements 2 and 7 give different values for one location"
  expect "{Refusal.bad_target(3)}" == "target 3 needs coordinates from -1e+50 to 1e+50"
  expect "{Refusal.bad_random_numbers(4)}".ends_with("a seed if there are non-detects")
}

test "a refusal names the non-detect at fault" {
  expect "{NonDetectRefusal.measurement_above_limit(2, 7)}"
    == "measurement 2 is above the limit of non-detect 7, at one location"
  expect "{NonDetectRefusal.bad_non_detect(3)}"
    == "non-detect 3 needs coordinates and a limit from -1e+50 to 1e+50"
}

test "a refusal says that the cell size is at fault" {
  expect "{CellSizeRefusal.bad_cell_size}" == "the cell size has to be from 1e-50 to 1e+50"
  expect "{CellSizeRefusal.cell_size_without_histogram}"
    == "the normal distribution takes no cell size"
}

test "a refusal says that the limit for an octant is at fault" {
  expect "{OctantRefusal.bad_max_per_octant}"
    == "the limit on neighbors from each octant has to be 1 or more"
}
