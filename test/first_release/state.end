
3445465302 5275 8 2 3900
