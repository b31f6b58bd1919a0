
242526928 4320 9 2 3154
