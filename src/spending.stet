// What was paid for advertising.
import ./money { Amount }

// One row of an export. A campaign may have many, such as one for each day.
pub data Spend { platform: Text, campaign: Text, amount: Amount }

// Those of these platforms that have no row, in order of name.
pub fn unlisted(platforms: Set<Text>, spent: [Spend]) -> List<Text> {
  claim every platform: Text {
    result.has(platform)
      == (platforms.has(platform) and not spent.any(row => row.platform == platform))
  }

  listed = Set.of(spent.map(row => row.platform))
  platforms.difference(listed).keys().sorted()
}
