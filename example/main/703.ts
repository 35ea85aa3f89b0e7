A commercial, from 18 to 24 seconds, by the main server
