// 10864 * √3 is just under 18817, and 7953 * √3 is just over 13775.
test rounded_down {
  0      => 0
  1      => 1
  -1     => -2
  10864  => 18816
  -10864 => -18817
  7953   => 13775
  -7953  => -13776
}
