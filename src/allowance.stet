// How much one account may add to the server in a day.

pub const changes_per_day = 1_000
