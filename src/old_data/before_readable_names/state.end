
3697468493 16432 31 2 6022
