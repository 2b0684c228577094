
4160097137 6652 14 2 4831
