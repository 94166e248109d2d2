
2685476063 13082 26 2 5512
