
1122803878 7249 12 2 3892
