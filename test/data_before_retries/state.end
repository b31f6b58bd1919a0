
838217175 8106 20 2 3402
