test rank_of {
  0, 1                     => 0
  100, 1                   => 0
  50, 4                    => 1
  50.000001, 4             => 2
  50, 5                    => 2
  7, 100                   => 6
  99.9, 1000               => 998
  99.999999, 20_000_000    => 19_999_999
  50, 0x100_0000_0000_0000 => 0x7f_ffff_ffff_ffff
}

test share_of {
  0, 1                                       => 0
  1, 1                                       => 100
  3, 8                                       => 37.5
  1, 3                                       => 33.333334
  7, 100                                     => 7
  99_999_999, 100_000_000                    => 99.999999
  100_000_000, 100_000_001                   => 100
  1, 0x100_0000_0000_0000                    => 0.000001
  0x80_0000_0000_0001, 0x100_0000_0000_0000  => 50.000001
  0x100_0000_0000_0000, 0x100_0000_0000_0000 => 100
}
