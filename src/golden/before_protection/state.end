
3721381077 18236 25 2 4756
