// Which account an email address stands for.
import smtp
import unicode
import server/members { Member, Members }

// Finds only an account that has confirmed its address. Case is ignored, except where it would send
// mail to another domain: `by_name` alone takes οδος.gr and οδοσ.gr for the same.
pub fn account_at(accounts: Members, address: Str) -> Member? {
  account = try accounts.by_name(address)
  if (try mail_domain(account.name)) == (try mail_domain(address)) { account } else { none }
}

// The domain that mail to this address is sent to, in lower case.
fn mail_domain(address: Str) -> Text? {
  domain = try unicode.trim(address).cut('@').1

  // `with_ascii_domain` leaves an address alone unless the part before its @ is ASCII.
  stand_in = try smtp.Address.parse_international("a@{domain}")
  unicode.lower_simple(try stand_in.with_ascii_domain().as_str().cut('@').1)
}
