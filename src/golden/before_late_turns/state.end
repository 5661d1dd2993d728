
3457999663 29577 36 2 5293
