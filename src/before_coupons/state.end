
1713006281 5953 10 2 4689
