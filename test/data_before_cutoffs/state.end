
1245911666 4695 20 2 3019
