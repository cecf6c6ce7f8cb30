
2840893374 17705 41 2 4875
