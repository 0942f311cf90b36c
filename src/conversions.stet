// The sales that platforms claim. The code calls one a conversion, as advertisers do, because
// `claim` is a word of the language.
import ./money { Amount, Cents }
import ./names { no_campaign }
import ./orders { Order }

pub data Conversion {
  platform: Text,
  reference: Text? = none,     // of the order, as the platform knows it
  clicked_at: Moment? = none,  // none if the ad was only seen
  converted_at: Moment,        // when the platform says that the sale was made
  value: Amount,
  // It's shared, since a copy of the name in every claim takes a quarter more memory.
  campaign: Frozen<Text> = Frozen.of(no_campaign),
}

pub fn Conversion.refers_to(self, order: Order) -> Bool { @reference == order.reference }

// Sorts the earliest first. It uses every field, so that the order of the rows never breaks a tie.
// The campaign has to come last, or it could change a platform's figures.
pub fn Conversion.sort_key(self) -> (Moment, Cents, Str, Bool, Moment, Str, Str) {
  reference: Str = if @reference is some(text) { text } else { "" }
  click = @clicked_at else @converted_at
  (@converted_at, @value, @platform, @clicked_at is none, click, reference, @campaign)
}
