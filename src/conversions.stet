// The sales that platforms claim. The code calls one a conversion, as advertisers do, because
// `claim` is a word of the language.
import ./money { Amount, Cents }
import ./orders { Order }

pub data Conversion {
  platform: Text,
  reference: Text? = none,     // of the order, as the platform knows it
  clicked_at: Moment? = none,  // none if the ad was only seen
  converted_at: Moment,        // when the platform says that the sale was made
  value: Amount,
}

pub fn Conversion.names(self, order: Order) -> Bool { @reference == order.reference }

// Sorts the earliest first. It uses every field, so that the order of the rows never breaks a tie.
pub fn Conversion.sort_key(self) -> (Moment, Cents, Str, Bool, Moment, Str) {
  reference: Str = if @reference is some(text) { text } else { "" }
  (@converted_at, @value, @platform, @clicked_at is none, @clicked_at else @converted_at, reference)
}
