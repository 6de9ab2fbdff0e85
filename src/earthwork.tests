expect volume(10, 4, 0.75) == 30
expect volume(0.001, 0.001, 0.001) == 0.000_000_001
expect volume(10, 4, 0) == 0
expect volume(10_000, 10_000, 10_000) fails TooLarge {}
expect volume(10_000_000, 10_000_000, 1) fails TooLarge {}

expect value(30, 120.50) == 3615
expect value(0.5, 0.01) == 0.01
expect value(0.499_999_999, 0.01) == 0
expect value(1_000_000_000, 1_000_000_000) fails TooLarge {}
