
3742045349 8537 7 3 7159

