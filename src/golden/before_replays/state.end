
2415618471 11108 14 2 4941
