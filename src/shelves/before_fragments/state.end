
2431599307 9272 12 2 4044
