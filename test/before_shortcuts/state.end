
2259656669 8652 21 2 4096
