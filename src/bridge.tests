import ./credit { Share, Verdict }
import ./samples { clicked, order }

fn steps(bridge: Bridge) -> Text {
  taken = Step.all.filter(step => bridge.change(step) != 0)
  changes = taken.map(step => "{step} {bridge.change(step)}").join(", ")
  "{bridge.claimed}: {changes}: {bridge.earned}"
}

fn judged(value: u16, verdict: Verdict, habit: Habit = :goods_only) -> Bridge {
  sold = Order { ..order("1", 100), tax: 10, shipping: 4 }
  of_entry(Entry { conversion: clicked("a", value), verdict }, sold, habit)
}

test "a claim that earns nothing is written off whole, in one step" {
  expect steps(of_orphan(clicked("a", 120))) == "120: no_order -120: 0"
  expect steps(judged(120, :duplicate)) == "120: duplicates -120: 0"
  expect steps(judged(120, :no_click)) == "120: no_click -120: 0"
  expect steps(judged(120, :outside_window)) == "120: outside_window -120: 0"
}

test "a claim that earns is corrected, then shared, then refunded" {
  expect steps(judged(120, :earned(Share { goods: 50, credit: 45 })))
    == "120: overstated -20, shared -50, refunds -5: 45"
}

test "overstated and understated values don't hide each other" {
  whole: Verdict = :earned(Share { goods: 100, credit: 100 })
  var bridge = judged(120, whole)
  bridge.add(judged(80, whole))
  expect steps(bridge) == "200: overstated -20, understated 20: 200"
}

test "tax and shipping come off only as far as the platform includes them" {
  whole: Verdict = :earned(Share { goods: 100, credit: 100 })
  expect steps(judged(114, whole, :with_both)) == "114: tax_and_shipping -14: 100"
  expect steps(judged(114, whole, :with_tax)) == "114: tax_and_shipping -10, overstated -4: 100"
  expect steps(judged(114, :duplicate, :with_both)) == "114: duplicates -114: 0"
}
