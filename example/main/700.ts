Play, from 0 to 6 seconds, by the main server
