import unicode
import server/scenarios { start }
import ./scenes { add_operator, add_venue, receive_mail, sign_up, sign_up_abroad, with_server }

with scenarios

// Letters that are the same if case is ignored, in both orders. It has each pair that's more than a
// capital and its small letter, and a sample of the rest.
fn letter_pairs() -> List<(Char, Char)> {
  letters = unicode.case_pairs().map(code => Char.of(u32(code)) else panic("it lists characters"))
  var pairs = List<(Char, Char)>()
  for at in 0..letters.size by 2 {
    (one, other) = (letters[at], letters[at + 1])
    if unicode.lower_char(one) != unicode.lower_char(other) or at % 100 == 0 {
      pairs.push((one, other))
    }
  }

  pairs
}

test "an address stands for an account only if the mail of both goes to one domain" {
  set_time_limit(5m)
  with_server(() => {
    spellings = letter_pairs()
    listed = List.filled_by(spellings.size, i => "Q{i}@{spellings[i].0}.gr")
    start(["VENUE_CREATORS=ann@example.com,{listed.join(",")}"])
    ann = sign_up("ann")
    venue = add_venue(ann)
    for i, (letter, joined_with) in spellings {
      listed_mail = receive_mail("/join-code", listed[i])
      (member, domain) = sign_up_abroad("q{i}@{joined_with}.GR")
      created = member.post("/venues", `{"name":"Rink"}`).status()
      added = add_operator(ann, venue, listed[i]).status()
      is_one_domain = unicode.lower_simple(domain) == unicode.lower_simple(listed_mail.domain())

      // Plain ASCII letters aren't taken for others, even if the mail would go to the same place.
      is_one_name = (Int(letter) < 128) == (Int(joined_with) < 128)
      expect (created, added) == if is_one_domain and is_one_name { (201, 201) } else { (403, 404) }
    }
  })
}

test "before the @, case is ignored in any script, and that doesn't hide the domain" {
  with_server(() => {
    ann = sign_up("ann")
    venue = add_venue(ann)
    _ = sign_up_abroad("νίκος@οδοσ.gr")
    expect add_operator(ann, venue, "νίκος@οδος.gr").status() == 404
    expect add_operator(ann, venue, each("ΝΊΚΟΣ@ΟΔΟΣ.GR", "νίκοσ@οδοσ.gr")).status() == 201
  })
}

test "spaces around an address, and how its accents were typed, don't make it another" {
  with_server(() => {
    ann = sign_up("ann")
    _ = sign_up_abroad("bo@münchen.de")
    typed = each(" bo@münchen.de ", "bo@münchen.de\n", "bo@mu\u{308}nchen.de")
    expect add_operator(ann, add_venue(ann), typed).status() == 201
  })
}
