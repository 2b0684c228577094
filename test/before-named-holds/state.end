
1953133008 7296 15 2 5131
