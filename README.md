# Trading session calendar

Reads an archive of exchange notice mail, and says when each exchange is in session.
