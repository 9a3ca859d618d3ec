// Whom the club lets create venues, as its VENUE_CREATORS setting says.
import settings
import server/account
import server/members { Members }

pub type VenueCreators = anyone | only(addresses: List<Text>)

pub fn from_settings() -> VenueCreators {
  // `settings` would take an empty value for one that's unset, and so let anyone in.
  listed = Env.get("VENUE_CREATORS") else return :anyone
  addresses = listed.split(',').map(entry => Text(entry.trim()))
  if not addresses.all(address => account.is_email(address)) {
    fail settings.invalid("VENUE_CREATORS", "has to be email addresses, separated by commas")
  }

  :only(addresses)
}

// `by_name` ignores case just as logging in does, and finds only an address that's been confirmed.
pub fn VenueCreators.includes(self, accounts: Members, user_id: Str) -> Bool {
  :only(addresses) = self else return true
  addresses.any(address => accounts.by_name(address)?.id == user_id)
}
