
3403612053 6780 10 2 4360
