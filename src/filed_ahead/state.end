
1204998468 2494 7 2 2043
