import json
import server/scenarios { anonymous, Reply }
import ./scene {
  add_contractor, add_to_control, agree, assign, created, expect_refusal, in_town, join, says, Town,
  with_server,
}

// Sends a name wherever one is taken, ending with the reference of a statement's payment.
fn send_everywhere(town: Town, name: Str) -> List<Reply> {
  (control, clerk) = (town.control, join("nomsa"))
  add_to_control(control, clerk)
  a = add_contractor(control, "Amanzi", 8550)
  assign(control, town.truck, a)
  agree(town.sipho, town.thandi, town.plan_stop(1000), 1000)
  statement = created(control.post("/contractors/{a}/statements", ""))

  named = json.object().put("name", name)
  tank = named.put("neighborhood", town.hill).put("capacity", 900).put("people", 9)
  var replies = List<Reply>()
  for (list, id, new) in [
    ("/contractors", a, named.put("rate", 8550)),
    ("/filling-points", town.dam, named.put("neighborhoods", [town.hill])),
    ("/tanks", town.tank, tank),
    ("/trucks", town.truck, named.put("size", "small").put("capacity", 900)),
  ] {
    replies.push(control.patch("{list}/{id}", named.finish()))
    expect control.patch("{list}/{id}", `{"name":"Out of the way"}`).status() == 200
    replies.push(control.post(list, new.finish()))
  }

  replies.push(control.post("/neighborhoods", named.finish()))
  payment = json.object().put("reference", name).finish()
  replies.push(clerk.post("/statements/{statement}/payment", payment))
  replies
}

test "a name or a reference with a line break or an invisible character is refused" with scenarios {
  hidden = each("\n", "\t", "\u{0}", "\u{ad}", "\u{200b}", "\u{2028}", "\u{202e}")
  in_town(town => {
    for reply in send_everywhere(town, "ab{hidden}cd") { expect reply.status() == 400 }
    account = json.object().put("name", "ab{hidden}cd").put("password", "a long password")
    expect anonymous().post("/join", account.finish()).status() == 400
  })
}

test "an account's name can't hide a joiner in a word, or a symbol that draws nothing"
    with scenarios {
  with_server(() => {
    for name in ["می\u{200c}خواهم", "ab\u{fffc}cd"] {
      account = json.object().put("name", name).put("password", "a long password")
      refused = anonymous().post("/join", account.finish())
      expect_refusal(refused, 400, "bad_name")
    }
  })
}

test "a name that's wholly invisible is refused" with scenarios {
  in_town(town => {
    for reply in send_everywhere(town, "\u{200b}") { expect reply.status() == 400 }
  })
}

test "a name may have letters of any alphabet" with scenarios {
  name = each("Ṱhohoyanḓou Water & Seuns", "T\u{32d}hoho", "Вода 7", "ماء", "पानी", "水")
  in_town(town => {
    for reply in send_everywhere(town, name) {
      expect reply.status() is 200 | 201 and reply.contains(name)
    }
  })
}

test "an address or a note may have any character" with scenarios {
  in_town(town => {
    text = "ab\n\u{200b}cd"
    address = json.object().put("address", text).finish()
    expect town.control.patch("/tanks/{town.tank}", address).text_at("address") == text
    reply = says(town.sipho, town.plan_stop(100), "delivery", 100, note: text)
    expect reply.text_at("delivery.note") == text
  })
}

// ## Every character

// Each character that has this Unicode property.
fn with_property(name: Str) -> List<Char> {
  ranges = unicode.property_ranges(name) else panic("that's a property")
  var found = List<Char>()
  for i in 0..ranges.size by 2 {
    for code in ranges[i]..=ranges[i + 1] { found.push(Char.of(u32(code)) else continue) }
  }

  found
}

test "no control character, invisible character or odd space can hide in a name" {
  for c in with_property(each("Cc", "Cf", "Default_Ignorable_Code_Point", "White_Space")) {
    expect is_readable("ab{c}cd") == (c == ' ')
  }

  expect not is_readable("\u{2800}")
}

// The exceptions are four Korean fillers and two Egyptian blanks, which are letters only in name.
test "every letter, digit and punctuation mark can be read" {
  unreadable = ["L", "N", "P"].flat_map(with_property).filter(c => not is_readable("{c}"))
  expect unreadable.map(c => Int(c)) == [0x115f, 0x1160, 0x3164, 0xffa0, 0x13441, 0x13442]
}
