
276694882 29753 51 2 5885
