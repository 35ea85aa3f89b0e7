A commercial, from 12 to 18 seconds, by the backup server
