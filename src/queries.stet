// Says which query names each route takes.
