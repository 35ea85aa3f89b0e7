Play, from 30 to 36 seconds, by the backup server
