
1916245338 10258 18 2 3892
