// How much one account may add to the server in a day.
