import random
import ./csv_table { BadInput }
import ./exports
import ./input { Kind, order_problem, parse_conversions, parse_orders, parse_spend }
import ./worlds { varied_world }

test "two stray quotes don't swallow the orders between them" {
  rest = ",2026-11-03T14:05:00Z,500,,,\n"
  expect order_problem("\"1{rest}2{rest}3\"{rest}")
    == "2: order_ref runs on into another row, so look for a stray quote"
}

test "stray quotes in any two cells lose no row unnoticed" (seed: u64) {
  world = varied_world(seed)
  is_shop = each(true, false)
  var sheet = if is_shop {
    exports.of_orders(world.orders)
  } else {
    exports.of_claims(world.claims)
  }

  var rng = random.new(seed)
  if each(true, false) {
    for edit row in sheet { row.reverse() }
  }

  first = rng.below(sheet.size)
  last = rng.between(first, sheet.size - 1)
  opened = rng.below(sheet[0].size)
  closed = each(0..sheet[0].size)
  is_ditto = rng.below(2) == 0
  sheet[first][opened] = if is_ditto { "\"" } else { "\"{sheet[first][opened]}" }
  sheet[last][closed] = if is_ditto { "\"" } else { "{sheet[last][closed]}\"" }

  text = exports.text(sheet)
  count = (if is_shop { parse_orders(text).size } else { parse_conversions(text).size }) catch e {
    expect first + 1 <= e.line <= last + 1
    return
  }

  expect count == sheet.size - 1
}

test "two stray quotes don't make a row part of the header" {
  text = "refunded,shipping,tax,subtotal,placed_at,\"order_ref\n\",5,2,10,2026-11-03T14:05:00Z,1"
  expect parse_orders(text) fails BadInput { line: 1, reason: "the header lacks order_ref" }
}

test "two stray quotes don't hide rows in the heading of the campaigns" {
  expect parse_spend("platform,spend,\"Campaign\nmeta,500,brand\"\nmeta,1,video") fails BadInput {
    line: 1,
    reason: "the header lacks campaign but has \"Campaign\nmeta,500,brand\", "
      + "so rename or remove it, or look for a stray quote",
  }

  expect parse_spend("platform,spend,\"Campaign\nID\"\nmeta,1,77") fails BadInput {
    line: 1,
    reason: "the header lacks campaign but has \"Campaign\nID\", so rename or remove it",
  }

  expect parse_spend("platform,spend,\"Ad\nID\"\nmeta,1,77")[0].campaign == "(no campaign)"
}

test "a heading that has swallowed the file isn't printed whole" {
  text = "platform,spend,\"Campaign{"\nmeta,500,brand".repeat(1000)}\""
  reason = "{parse_spend(text).size} rows" catch e { e.reason }
  expect reason.size < 200 and reason.ends_with("look for a stray quote")
}

test "ditto marks are refused, in any rows of any column" (seed: u64) {
  kind = each(Kind.all)
  var sheet = kind.sheet(seed), rng = random.new(seed)
  for heading in ["day", "note"] { exports.add_column(edit sheet, heading, edit rng) }

  if not sheet[0].has("campaign") { exports.add_column(edit sheet, "campaign", edit rng) }

  for column in 0..sheet[0].size {
    var marked = copy sheet
    first = rng.below(sheet.size)
    for row in first..sheet.size {
      if row == first or rng.below(2) == 0 { marked[row][column] = "\"" }
    }

    text = exports.text(marked).replace("\n", ["\n", "\r\n"][rng.below(2)])
    expect kind.parse(text) fails BadInput { line: first + 1, .. }
  }
}

test "an ignored cell is refused only if it has every sign of hidden rows" (seed: u64) {
  kind = each(Kind.all)
  var sheet = kind.sheet(seed), rng = random.new(seed)
  expected = kind.parse(exports.text(sheet))
  exports.add_column(edit sheet, "note", edit rng)
  column = sheet[0].find("note") else panic("it was added")
  row = rng.below(sheet.size)

  edges = [",", "\n", "\r\n", "a", " "]
  first = rng.below(edges.size)
  last = rng.below(edges.size)
  middle = ["b", "b\nc"][rng.below(2)] + ",d".repeat(sheet[0].size - rng.below(4))
  note = "{edges[first]}{middle}{edges[last]}"
  sheet[row][column] = "\"{note}\""
  if first < 3 and last < 3 and note.has('\n') and note.count(",") >= sheet[0].size - 1 {
    expect kind.parse(exports.text(sheet)) fails BadInput { line: row + 1, .. }
  } else {
    expect kind.parse(exports.text(sheet)) == expected
  }
}
