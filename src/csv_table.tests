import random
import ./exports
import ./input {
  Kind, conversion_header, conversion_problem, order_header, parse_conversions, parse_orders,
}
import ./orders { Order }
import ./worlds { varied_world }

test "columns are found by name, whatever their order, case and company" {
  text = "\u{feff}Refunded, Order_Ref ,note,shipping,tax,subtotal,placed_at\r\n"
    + "1.5,#1001,\"a, b\",,2.00, 10 ,1970-01-01T02:00:00+01:00\r\n"
  expect parse_orders(text) == [
    Order {
      reference: "1001",
      placed_at: Moment.epoch() + 1h,
      goods: 1000,
      tax: 200,
      refunded: 150,
    },
  ]
}

test "a header alone has no orders, and a missing column is named" {
  expect parse_orders(order_header).is_empty()
  expect parse_orders("order_ref,placed_at,subtotal,taxes,shipping,refunds\n") fails BadInput {
    line: 1,
    reason: "the header lacks tax, refunded",
  }

  expect parse_orders("") fails BadInput { line: 1, .. }
}

test "a row with a cell too few or too many is refused, wherever it is" (seed: u64) {
  var sheet = exports.of_claims(varied_world(seed).claims), rng = random.new(seed)
  if sheet.size == 1 { return }
  row = rng.between(1, sheet.size - 1)
  if each(true, false) { sheet[row].push("") } else { _ = sheet[row].pop() }
  expect parse_conversions(exports.text(sheet)) fails BadInput {
    line: row + 1,
    reason: "a row has a different number of cells than the header",
  }
}

test "an unclosed quote or a repeated heading is refused" {
  row = "meta,7,,2026-11-03T14:05:00Z,1\n"
  expect conversion_problem("{row}\"{row}{row}").starts_with("3: ")
  expect parse_conversions("Value,{conversion_header}2,{row}") fails BadInput { line: 1, .. }
}

test "columns that aren't read change nothing, however their headings repeat" (seed: u64) {
  kind = each(Kind.all)
  var sheet = kind.sheet(seed), rng = random.new(seed)
  expected = kind.parse(exports.text(sheet))
  unread =
    ["", " ", "note", "tax", "value", "spend", "campaign"].filter(name => not sheet[0].has(name))
  for _ in 0..rng.below(8) {
    exports.add_column(edit sheet, unread[rng.below(unread.size)], edit rng)
  }

  expect kind.parse(exports.untidy(sheet, edit rng).text) == expected
}

test "a second heading for a column that's read is refused, and named" (seed: u64) {
  kind = each(Kind.all)
  var sheet = kind.sheet(seed), rng = random.new(seed)
  column = sheet[0][rng.below(sheet[0].size)]
  exports.add_column(edit sheet, column, edit rng)
  expect kind.parse(exports.untidy(sheet, edit rng).text) fails BadInput {
    line: 1,
    reason: "more than one column is called {column}",
  }
}

test "no file's campaigns are dropped for a heading that only mentions them" (seed: u64) {
  kind = each(Kind.all)
  var sheet = kind.sheet(seed), rng = random.new(seed), as_seen = Map<Text, Text>()
  expected = kind.parse(exports.text(sheet))
  for _ in 0..rng.between(1, 3) {
    word = ["campaign", "Campaign", "CAMPAIGN"][rng.below(3)]
    heading = ["{word} name", "utm_{word}", "{word}s", "Ad {word} ID"][rng.below(4)]
    written = exports.with_invisibles(heading, edit rng)
    as_seen[written] = heading
    exports.add_column(edit sheet, written, edit rng)
  }

  // They're harmless beside the real column, and where campaigns aren't read.
  expect kind.parse(exports.untidy(sheet, edit rng).text) == expected

  real = sheet[0].find("campaign") else return
  for edit row in sheet { _ = row.remove(real) }
  first = sheet[0].filter_map(heading => copy as_seen.get(heading))[0]
  expect kind.parse(exports.text(sheet)) fails BadInput {
    line: 1,
    reason: "the header lacks campaign but has \"{first}\", so rename or remove it",
  }
}
