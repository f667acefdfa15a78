
3154348724 5520 10 2 3900
