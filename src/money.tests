test split {
  15_000, [10_000, 5_000, 5_000] => [7_500, 3_750, 3_750]
  100, [1, 1, 1]                 => [34, 33, 33]
  100, [1, 2]                    => [33, 67]
  1, [5, 5]                      => [1, 0]
  0, [5, 5]                      => [0, 0]
  900, [0, 7]                    => [0, 900]
  901, [0, 0]                    => [451, 450]
  100_000_000, [100_000_000, 1]  => [99_999_999, 1]
}
