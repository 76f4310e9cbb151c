test rank_of {
  0, 1                     => 0
  100, 1                   => 0
  50, 4                    => 1
  50.000001, 4             => 2
  50, 5                    => 2
  7, 100                   => 6
  99.9, 1000               => 998
  99.999999, 20_000_000    => 19_999_999
  50, 0x100_0000_0000_0000 => 0x7f_ffff_ffff_ffff
}
