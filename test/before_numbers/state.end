
4128476337 14329 21 2 5148
