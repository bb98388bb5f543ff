
1083499503 7584 50 2 2132
