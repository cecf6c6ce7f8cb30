
2597842983 10933 19 2 5101
