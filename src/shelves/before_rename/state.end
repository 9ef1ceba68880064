
1002669967 10286 16 2 3891
