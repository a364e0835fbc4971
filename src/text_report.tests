test length {
  0s       => "0.00s"
  9999ms   => "9.99s"
  40_190ms => "40.1s"
  61s      => "1m01s"
  7500s    => "2h05m"
  49h      => "2d01h"
}

test percentage {
  1h, 1h          => "100.0%"
  3_599_999ms, 1h => "99.9%"
  0s, 0s          => "-"
}
