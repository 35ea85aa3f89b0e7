Play, from 6 to 12 seconds, by the backup server
