
3344409506 15062 6 3 14257
