
1413256980 13985 5 3 12607
