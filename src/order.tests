import ./samples { highest, lowest }

test comes_before {
  [9], [0, 0]         => true
  [0, 0], [9]         => false
  [1, 9], [-2, 0]     => true
  [-2, 0], [1, 9]     => false
  [-1, 2], [1, 3]     => true
  [-1, 2], [1, -2]    => false
  [], []              => false
  [highest], [lowest] => true
  [lowest], [highest] => false
}
