# Server Age Limits

An HTTP service that works backward from servers' maximum ages to rebuild dates that respect spare
capacity and freezes around big premieres.
