import random
import ./csv_table { BadInput }
import ./exports
import ./samples { noon }
import ./worlds { campaign_world, varied_world }

pub const order_header = "order_ref,placed_at,subtotal,tax,shipping,refunded\n"

// Returns why these rows of orders are refused.
pub fn order_problem(rows: Str) -> Text {
  _ = parse_orders(order_header + rows) catch e { return "{e.line}: {e.reason}" }
  "accepted"
}

test "an order that can't be understood is refused, with its line" {
  expect order_problem("#,2026-11-03T14:05:00Z,1,,,") == "2: order_ref is empty"
  expect order_problem("1,{each("2026-11-03T14:05:00", "2026-02-30T14:05:00Z", "")},1,,,")
    == "2: placed_at must be a time with its offset, like 2026-11-03T14:05:00Z"
  expect order_problem("1,2026-11-03T14:05:00Z,{each("", "-1", "1.005")},,,")
    == "2: subtotal must be an amount in whole cents, 0 or more, like 1234.50"
  expect order_problem("1,2026-11-03T14:05:00Z,1,n/a,,").starts_with("2: tax must be an amount")
  expect order_problem("1,2026-11-03T14:05:00Z,1").starts_with("2: ")
}

test "an order can't be listed twice" {
  expect order_problem("7,2026-11-03T14:05:00Z,1,,,\n\n#7,2026-11-04T14:05:00Z,2,,,")
    == "4: order_ref is the same as on line 2"
}

test "a refund may be all that was paid, and no more" {
  expect order_problem("1,2026-11-03T14:05:00Z,10,2,1,13") == "accepted"
  expect order_problem("1,2026-11-03T14:05:00Z,10,2,1,13.01")
    == "2: refunded is more than subtotal, tax and shipping together"
}

pub const conversion_header = "platform,order_ref,clicked_at,converted_at,value\n"

pub fn conversion_problem(rows: Str) -> Text {
  _ = parse_conversions(conversion_header + rows) catch e { return "{e.line}: {e.reason}" }
  "accepted"
}

test "a claim may lack a reference and a click, and its platform's case doesn't matter" {
  rows = "Meta,#7,1970-01-01T01:00:00Z,1970-01-01T02:00:00Z,9.99\n META ,,,1970-01-01T00:00:00Z,0"
  expect parse_conversions(conversion_header + rows) == [
    Conversion {
      platform: "meta",
      reference: "7",
      clicked_at: Moment.epoch() + 1h,
      converted_at: Moment.epoch() + 2h,
      value: 999,
    },
    Conversion { platform: "meta", converted_at: Moment.epoch(), value: 0 },
  ]
}

test "a claim that can't be understood is refused, with its line" {
  expect conversion_problem(" ,7,,2026-11-03T14:05:00Z,1") == "2: platform is empty"
  expect conversion_problem("meta,7,monday,2026-11-03T14:05:00Z,1")
    .starts_with("2: clicked_at must")
  expect conversion_problem("meta,7,,,1").starts_with("2: converted_at must")
  expect conversion_problem("meta,7,,2026-11-03T14:05:00Z,-1").starts_with("2: value must")
}

test "every row is read back as it was, however untidy the file" (seed: u64) {
  world = varied_world(seed)
  var rng = random.new(seed)
  expect parse_orders(exports.untidy(exports.of_orders(world.orders), edit rng).text)
    == world.orders
  expect parse_conversions(exports.untidy(exports.of_claims(world.claims), edit rng).text)
    == world.claims
}

test "names that read the same are the same, and no others are" (seed: u64) {
  var rng = random.new(seed)
  name = each("1001", "a b", "ab", "a-b", "café", "cafe", "微信")
  platform = exports.disguised(name, edit rng)
  written = exports.disguised("{each("", "#", "# ")}{name}", edit rng)
  expect parse_orders("{order_header}{written},2026-11-10T12:00:00Z,1,,,")[0].reference == name
  expect parse_conversions("{conversion_header}{platform},{written},,2026-11-10T12:00:00Z,1")
    == [Conversion { platform: name, reference: name, converted_at: noon(), value: 100 }]
}

test "a name that shows nothing is empty" (seed: u64) {
  var rng = random.new(seed)
  blank = exports.disguised("", edit rng)
  expect order_problem("{blank},2026-11-03T14:05:00Z,1,,,") == "2: order_ref is empty"
  expect conversion_problem("{blank},7,,2026-11-03T14:05:00Z,1") == "2: platform is empty"
}

// Reads a row that has this cell in one of the columns of amounts. It's none if that's refused.
fn amount_in(column: Str, written: Str) -> Amount? {
  time = "2026-11-03T14:05:00Z"
  match column {
    "subtotal" => parse_orders("{order_header}1,{time},{written},,,")[0].goods
    "tax" => parse_orders("{order_header}1,{time},1,{written},,")[0].tax
    "shipping" => parse_orders("{order_header}1,{time},1,,{written},")[0].shipping
    "refunded" => parse_orders("{order_header}1,{time},999999999,,,{written}")[0].refunded
    "spend" => parse_spend("platform,spend\nmeta,{written}")[0].amount
    else => parse_conversions("{conversion_header}meta,,,{time},{written}")[0].value
  } catch e {
    expect e.line == 2 and e.reason.starts_with("{column} ")
    return none
  }
}

test "an amount is read exactly, unless it has an exponent or three places" (seed: u64) {
  var rng = random.new(seed)
  whole = rng.below([1, 1000, 100_000][rng.below(3)])
  digits = [rng.below(10), rng.below(10), 0, 0, 0, 0]
  for column in ["subtotal", "tax", "shipping", "refunded", "value", "spend"] {
    for places in 0..=digits.size {
      var written: Text = ["", "+", "0"][rng.below(3)], cents = whole * 100
      if whole > 0 or places == 0 { written += "{whole}" }
      if places > 0 or rng.below(2) == 0 { written += "." }
      for at, digit in digits[..places] {
        written += "{digit}"
        cents += digit * 10 / 10.pow(at)
      }

      expect amount_in(column, written) == if places == 3 { none } else { some(cents) }
      exponent = "{["e", "E"][rng.below(2)]}{["", "+", "-"][rng.below(3)]}{rng.below(4)}"
      expect amount_in(column, written + exponent) is none
    }
  }
}

type Hours = Int where 0 <= it <= 23
type Minutes = Int where 0 <= it <= 59

test "a time is read with its offset" (hours: Hours, minutes: Minutes) {
  offset = hours * 1h + minutes * 1m
  written = "2026-11-10 12:00:00{each("+", "-")}{hours.zero_pad(2)}:{minutes.zero_pad(2)}"
  expected = if written.contains("+") { noon() - offset } else { noon() + offset }
  expect parse_orders("{order_header}1,{written},1,,,")[0].placed_at == expected
}

test "a row of spend may lack a campaign, in its cell or in the header" {
  expect parse_spend("Day,Spend,Campaign,Platform\nmon,4.5, Winter  SALE ,Meta\ntue,0,,meta") == [
    Spend { platform: "meta", campaign: "winter sale", amount: 450 },
    Spend { platform: "meta", campaign: "(no campaign)", amount: 0 },
  ]

  expect parse_spend("platform,spend\nmeta,1")
    == [Spend { platform: "meta", campaign: "(no campaign)", amount: 100 }]
}

fn spend_problem(rows: Str) -> Text {
  _ = parse_spend("platform,campaign,spend\n{rows}") catch e { return "{e.line}: {e.reason}" }
  "accepted"
}

test "a row of spend that can't be understood is refused, with its line" {
  expect spend_problem("meta,brand,1\n ,brand,1") == "3: platform is empty"
  expect spend_problem("meta,brand,{each("", "-1", "0.001", "92233720368547758.08")}")
    .starts_with("2: spend must be an amount")
  expect spend_problem("meta,\",1\nmeta,\",2")
    == "2: campaign runs on into another row, so look for a stray quote"
  expect parse_spend("platform,cost\n") fails BadInput { line: 1, reason: "the header lacks spend" }
}

test "a claim's campaign is read only if it's asked for" {
  text = "Campaign,{conversion_header}Brand,meta,7,,2026-11-03T14:05:00Z,1"
  expect parse_conversions(text, with_campaigns: true)[0].campaign.value == "brand"
  expect parse_conversions(text)[0].campaign.value == "(no campaign)"

  broken = text.replace("Brand", "\"a,\nb\"")
  expect parse_conversions(broken, with_campaigns: true) fails BadInput { line: 2, .. }
  expect parse_conversions(broken) == parse_conversions(text)
}

test "a campaign has one spelling in both kinds of file" (seed: u64) {
  var rng = random.new(seed)
  (written, name) = each(
    ("Café Sale", "café sale"),
    ("#1", "#1"),
    ("", "(no campaign)"),
    ("(No Campaign)", "(no campaign)"),
  )
  claims =
    "campaign,{conversion_header}{exports.disguised(written, edit rng)},a,,,2026-11-10T12:00:00Z,1"
  spend = "campaign,platform,spend\n{exports.disguised(written, edit rng)},a,1"
  expect parse_conversions(claims, with_campaigns: true)[0].campaign.value == name
  expect parse_spend(spend)[0].campaign == name
}

test "campaigns and spend are read back as they were, however untidy the file" (seed: u64) {
  world = campaign_world(seed)
  var rng = random.new(seed)
  claims = exports.untidy(exports.of_campaign_claims(world.claims), edit rng).text
  expect parse_conversions(claims, with_campaigns: true) == world.claims
  expect parse_spend(exports.untidy(exports.of_spend(world.spent), edit rng).text) == world.spent
}

test "one bad cell of spend is refused, and pointed out" (seed: u64) {
  var sheet = exports.of_spend(campaign_world(seed).spent), rng = random.new(seed)
  row = rng.between(1, sheet.size - 1)
  column = exports.spoil(edit sheet, row, edit rng)
  file = exports.untidy(sheet, edit rng)
  refusal = "{parse_spend(file.text).size} rows" catch e { "{e.line}: {e.reason}" }
  expect refusal.starts_with("{file.lines[row]}: {column} ")
}

// The ways that a run reads a file.
pub type Kind = orders | claims | campaign_claims | spend

// A random sheet that has just the columns that are read.
pub fn Kind.sheet(self, seed: u64) -> exports.Sheet {
  world = campaign_world(seed)
  match self {
    :orders => exports.of_orders(world.orders)
    :claims => exports.of_claims(world.claims)
    :campaign_claims => exports.of_campaign_claims(world.claims)
    :spend => exports.of_spend(world.spent)
  }
}

pub type Reading = orders(List<Order>) | claims(List<Conversion>) | spend(List<Spend>)

pub fn Kind.parse(self, text: Str) -> Reading {
  match self {
    :orders => :orders(parse_orders(text))
    :claims => :claims(parse_conversions(text))
    :campaign_claims => :claims(parse_conversions(text, with_campaigns: true))
    :spend => :spend(parse_spend(text))
  }
}
