
3925502500 2251 7 3 1827
