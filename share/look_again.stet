// How far ahead a follow-up's date may be. The form offers just the dates that the server takes.
pub const max_days_ahead = 90
