
1383526151 18895 26 2 5030
