// How long a concert may be.
pub const most_items = 30
