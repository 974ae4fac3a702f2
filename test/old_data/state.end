
2193896564 5239 7 2 3948
