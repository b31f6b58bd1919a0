
1982236428 4742 8 3 3801

