test "a refusal says which input to mend" {
  expect "{Refusal.conflicting_measurements(2, 7)}"
    == "measurements 2 and 7 give different values for one location"
  expect "{Refusal.bad_target(3)}" == "target 3 needs coordinates from -1e+50 to 1e+50"
}
