test share {
  [2, 3, 1], 6 => [2, 3, 1]
  [2, 9, 1], 6 => [2, 3, 1]
  [9, 9], 7    => [3, 4]
  [2, 2, 2], 0 => [1, 1, 1]
}
