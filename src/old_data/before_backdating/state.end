
1290254200 18457 33 2 5877
