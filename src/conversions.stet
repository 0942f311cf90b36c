// The sales that platforms claim. The code calls one a conversion, as advertisers do, because
// `claim` is a word of the language.
import ./money { Amount }

pub data Conversion {
  platform: Text,
  reference: Text? = none,     // of the order, as the platform knows it
  clicked_at: Moment? = none,  // none if the ad was only seen
  converted_at: Moment,        // when the platform says that the sale was made
  value: Amount,
}
