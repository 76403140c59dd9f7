
903431919 1773 5 2 1380
