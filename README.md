# Unbroken Playoff Recording

Records a live broadcast from a main and a backup server, and accounts for every lost moment.
