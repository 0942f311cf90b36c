// How long after a click each platform may take credit for an order.

pub const default_window = 168h

pub data Windows { general: Duration = default_window, by_platform: Map<Text, Duration> = Map() }

pub fn Windows.allowed(self, platform: Str) -> Duration { @by_platform.get(platform) else @general }
