// The window is the longest that a cart waits to be scanned.

pub const default_window = 24h

// It opens when the cart comes, and includes both of its ends.
pub fn is_in_window(scanned: Moment, arrived: Moment, window: Duration) -> Bool {
  0s <= scanned - arrived <= window
}
