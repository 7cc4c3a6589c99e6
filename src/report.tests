test "speeds to avoid are joined into bands" {
  expect bands([10, 15, 20, 40], 60) == "10-20, 40"
  expect bands([5], 12) == "5"
}
