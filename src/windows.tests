import random
import ./exports

fn parsed(settings: [Text]) -> Windows { parse(settings, Set.of(["google", "meta"])) }

test "a platform's own window wins over the general one, which wins over the default" {
  expect parsed([]).allowed("meta") == 168h
  windows = parsed(["Meta=1d", "30d"])
  expect (windows.allowed("meta"), windows.allowed("google")) == (24h, 720h)
}

test "a window that's malformed, repeated or for nobody is refused" {
  expect parsed([each("7", "meta", "meta=", "meta=-1d")]) fails BadWindow { fault: :malformed, .. }
  expect parsed(["1d", "2d"]) fails BadWindow { setting: "2d", fault: :repeated }
  expect parsed(["meta=1d", "META=1d"]) fails BadWindow { fault: :repeated, .. }
  expect parsed([each("mtea=1d", "=1d")]) fails BadWindow { fault: :unknown_platform, .. }
}

test "a window reaches its platform, however the name is spelled" (seed: u64) {
  var rng = random.new(seed)
  setting = "{exports.disguised("Café Ads", edit rng)}=1d"
  expect parse([setting], Set.of(["café ads"])).allowed("café ads") == 24h
}
