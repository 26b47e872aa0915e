import system { FakeLog, FakeStdout }

test "the shipping table shrinks to seven rows" {
  var stdout = FakeStdout.new()
  code = with Console = edit stdout, Log = FakeLog.new() { main() }
  expect code == 0
  expect stdout.out.utf8_lossy().lines() == [
    "48 rows became 7:",
    "plan       region        size           speed    shipping   from rows",
    "*          home          letter         normal   no charge  0 14 31",
    "plus|pro   *             letter|parcel  normal   no charge  14 16 19 21 24 26 29 30 31 33 36 38 41 43 46 47",
    "pro        *             *              express  no charge  32 34 37 39 42 44",
    "free|plus  *             *              express  courier    1 3 5 7 9 11 15 17 20 22 25 27",
    "free       *             parcel|pallet  normal   post       2 6 10 13",
    "free       eu|us|island  *              normal   post       4 6 8 10 12 13",
    "*          home|eu|us    pallet         *        freight    18 23 28 35 40 45",
  ]
}
