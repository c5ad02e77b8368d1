
3190215499 13930 28 2 5122
