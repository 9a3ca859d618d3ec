// Whom the club lets create venues, as its VENUE_CREATORS setting says.
import settings
import server/account
import server/members { Members }
import ./address { account_at }

pub type VenueCreators = anyone | only(addresses: List<Text>)

pub fn from_settings() -> VenueCreators {
  // `settings` would take an empty value for one that's unset, and so let anyone in.
  if Env.get("VENUE_CREATORS") is none { return :anyone }
  settings.parsed("VENUE_CREATORS", text => parse(text), "email addresses, separated by commas")
    else fail settings.invalid("VENUE_CREATORS", "can't be empty")
}

fn parse(text: Str) -> VenueCreators? {
  addresses = text.split(',').map(entry => Text(entry.trim()))
  if addresses.all(address => account.is_email(address)) { :only(addresses) } else { none }
}

pub fn VenueCreators.includes(self, accounts: Members, user_id: Str) -> Bool {
  :only(addresses) = self else return true
  addresses.any(address => account_at(accounts, address)?.id == user_id)
}
