// The report that a person reads.
import ./money { Cents, grouped }

pub fn headline(claimed: Cents, real: Cents) -> Text {
  comparison = if claimed > real {
    "{grouped(claimed - real)} more than"
  } else if claimed < real {
    "{grouped(real - claimed)} less than"
  } else {
    "exactly"
  }

  "The platforms claim {grouped(claimed)}, which is {comparison} the {grouped(real)} really sold.\n"
}
