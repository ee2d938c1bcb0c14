
4242959407 12233 16 2 5252
