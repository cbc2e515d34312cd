
4271221299 15224 39 2 5218
