expect spread(2, 5) == [2, 3, 4, 5]
expect spread(5, 4).is_empty()
expect spread(100, 110) == [100, 104, 108, 110]
expect spread((1 << 56) - 1, 1 << 56) == [(1 << 56) - 1, 1 << 56]
