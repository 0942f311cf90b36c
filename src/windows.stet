// How long after a click each platform may take credit for an order.
import ./names
import ./spans

const default_window = 168h

pub data Windows { general: Duration = default_window, by_platform: Map<Text, Duration> = Map() }

pub fn Windows.allowed(self, platform: Str) -> Duration {
  claim result == if @by_platform.has(platform) { @by_platform[platform] } else { @general }

  @by_platform.get(platform) else @general
}

pub table Fault    | reason: Str {
  malformed        | "expected a time like 7d or 36h, or one like meta=1d for a platform"
  repeated         | "that window is already set"
  unknown_platform | "no claim is from that platform"
}

pub data BadWindow { setting: Text, fault: Fault }

// Reads settings such as 30d, for every platform, and meta=1d, for one of `platforms`. A name that
// isn't among them is refused, since a misspelled one would silently change who earns what.
pub fn parse(settings: [Text], platforms: Set<Text>) -> Windows {
  var general: Duration? = none, by_platform = Map<Text, Duration>()
  for setting in settings {
    (name, span) = setting.cut_last('=')
    length = spans.parse(span else setting) else fail BadWindow { setting, fault: :malformed }
    if span is none {
      if general is not none { fail BadWindow { setting, fault: :repeated } }
      general = length
      continue
    }

    platform = names.platform(name)
    if not platforms.has(platform) { fail BadWindow { setting, fault: :unknown_platform } }
    if by_platform.has(platform) { fail BadWindow { setting, fault: :repeated } }
    by_platform[platform] = length
  }

  Windows { general: general else default_window, by_platform }
}
