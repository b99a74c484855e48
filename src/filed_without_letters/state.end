
1798170597 2382 6 2 2044
