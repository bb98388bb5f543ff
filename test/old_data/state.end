
1015568150 2977 12 2 1984
