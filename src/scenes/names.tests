// The names that a request may give, and those that were saved under a looser rule.
import json
import keys { KeyChecks }
import sql
import server/scenarios { Reply, TestClient }
import server/test_db
import /src/main { fake_keys, with_saved_rows, with_server }
import /src/samples { add_driver, remove_driver, remove_vehicle }
import ./requests {
  admin, change_json, enter, expect_bad_field, hire, issue, new_policy, with_token,
}

with scenarios
with Keys, KeyChecks = fake_keys()

// Each place where a request gives a new name.
table Named      | field: Str {
  holder         | "holder"
  opening_driver | "coverage.drivers.D100.name"
  added_driver   | "action.driver.name"
  account        | "name"
}

// A driver is added to policy 1. The name goes in as text, so it needn't be one that's allowed.
fn send_name(agent: TestClient, place: Named, name: Str) -> Reply {
  quoted = json.quote(name)
  match place {
    :holder =>
      agent.post("/policies", new_policy().replace(`"holder":"Maria Diaz"`, "\"holder\":{quoted}"))
    :opening_driver =>
      agent.post("/policies", new_policy().replace(`"name":"Maria Diaz"`, "\"name\":{quoted}"))
    :added_driver => {
      body = change_json("2027-03-15", add_driver("D200"))
      agent.post("/policies/1/changes", body.replace(`"Leo Diaz"`, quoted))
    }
    :account =>
      admin().post("/accounts", json.object().put("name", name).put("role", "agent").finish())
  }
}

fn expect_name(place: Named, name: Str, is_accepted: Bool) {
  with_server(() => {
    ann = hire("ann", :agent)
    _ = issue(ann)
    reply = send_name(ann, place, name)
    if is_accepted {
      expect reply.status() == 201
    } else {
      expect reply.status() == 400 and reply.text_at("field") == place.field
    }
  })
}

test "a name with a line break or a control character is refused, along with its field" {
  expect_name(
    each(Named.all),
    each("a\u{2028}b", "a\u{85}b", "a\nb", "a\u{0}b"),
    is_accepted: false,
  )
}

test "a name may have accents, punctuation and a no-break space" {
  expect_name(each(Named.all), each("Zoë O'Neil-Ng", "Maria\u{A0}Diaz"), is_accepted: true)
}

test "a blank name is refused, along with its field, and nothing is saved" {
  place = each(Named.all)
  with_server(() => {
    ann = hire("ann", :agent)
    _ = issue(ann)
    before = test_db.read_rows()
    for name in [" ", "   ", "\u{A0}", "\u{3000} \u{200B}", "\u{FEFF}"] {
      expect_bad_field(send_name(ann, place, name), place.field)
    }

    expect test_db.read_rows() == before
    expect send_name(ann, place, " a").status() == 201
  })
}

test "a refusal says what's wrong with a holder's or an account's name" {
  with_server(() => {
    ann = hire("ann", :agent)
    for (name, account_error) in [
      (" ", "name: can't be blank"),
      ("a\nb", "name: must be on one line"),
      ("a\u{2028}b", "name: must be on one line"),
    ] {
      (holder, account) = (send_name(ann, :holder, name), send_name(ann, :account, name))
      expect holder.status() == 400
      expect holder.text_at("error") == "holder: must be a name of up to 100 bytes, on one line"
      expect account.status() == 400 and account.text_at("error") == account_error
    }
  })
}

test "a driver's name is refused even if the policy doesn't exist" {
  with_server(() => {
    ann = hire("ann", :agent)
    expect send_name(ann, :added_driver, "Leo").status() == 404
    for name in [" ", "a\nb", "a\u{2028}b"] {
      expect_bad_field(send_name(ann, :added_driver, name), "action.driver.name")
    }
  })
}

test "an account that was saved with a blank name is still listed, and its token works" {
  saved: List<Sql> = [
    "insert into account (name, role, token_hash) values (' ', 'agent', sha256('earlier'))",
  ]
  with_saved_rows(saved, () => {
    expect admin().get("/accounts").text_at("items.1.name") == " "
    expect with_token("nameless", "earlier").post("/policies", new_policy()).status() == 201
  })
}

// This is written apart from the code's own rule.
fn is_barred(code: Int) -> Bool {
  code <= 0x1F or 0x7F <= code <= 0x9F or code == 0x2028 or code == 0x2029
}

test "each barred character is refused anywhere in any new name, and its neighbors aren't" {
  set_time_limit(120s)
  (place, (before, after)) = (each(Named.all), each(("", "ë"), ("a", "b"), ("ë", "")))
  with_server(() => {
    ann = hire("ann", :agent)
    _ = issue(ann)
    for code in List.filled_by(0xA2, code => code) + [0x2027, 0x2028, 0x2029, 0x202A, 0x1F690] {
      character = Char.of(u32(code)) else panic("each code is a character's")
      reply = send_name(ann, place, "{before}{character}{after}")
      if is_barred(code) {
        expect reply.status() == 400 and reply.text_at("field") == place.field
      } else {
        expect reply.status() == 201
        if place == :added_driver { _ = enter(ann, 1, "03-15", remove_driver("D200")) }
      }
    }
  })
}

test "an account's name is up to 100 characters, and any other is up to 100 bytes" {
  place = each(Named.all)
  longest = "ë".repeat(if place == :account { 100 } else { 50 })
  name = each(copy longest, longest + "n", "")
  expect_name(place, name, is_accepted: name == longest)
}

// An account, a policy and a held second addition of D100, with names that an older release took.
const names_saved_before: List<Sql> = [
  "insert into account (name, role) values ('Al' || chr(10) || 'Bo', 'agent')",
  """
    with issued as (
      insert into policy (holder, starts_on, ends_on, opening, rates, premium, issued_by)
      values ('a' || chr(8232) || 'b', '2027-01-01', '2028-01-01',
        '\{"vehicles": \{"CAR1": \{"kind": "car", "value": 20500, "deductible": 500\},
            "VAN1": \{"kind": "van", "value": 31000, "deductible": 1000\}\},
          "drivers": \{"D100": \{"name": "c\\u007Fd", "points": 0\}\},
          "limits": \{"bodily_injury": 100000, "property_damage": 50000, "medical": 5000\}\}',
        '\{"car": 300, "van": 420, "truck": 540, "driver": 120, "point": 45, "damage": 20,
          "bodily_injury": 2, "property_damage": 1.50, "medical": 6\}',
        2450, 2)
      returning id)
    insert into ledger_entry (policy_id, amount) select id, 2450 from issued
    """,
  """
    with held as (
      insert into policy_change (policy_id, effective_on, action, status, entered_by)
      values (1, '2027-02-01',
        '\{"type": "add_driver", "license": "D100", "driver": \{"name": "e\\u0085f", "points": 0\}\}',
        'held', 2)
      returning id)
    insert into conflict (policy_id, change_id, blocked_id, reason)
    select 1, id, id, 'driver_already_on_policy' from held
    """,
]

test "a name that's already saved is shown as it was, and holds nothing up" {
  with_saved_rows(names_saved_before, () => {
    uma = hire("uma", :underwriter)
    shown = uma.get("/policies/1")
    expect shown.text_at("holder") == "a\u{2028}b" and shown.json_at("premium") == "2450.00"
    expect shown.text_at("timeline.0.coverage.drivers.D100.name") == "c\u{7F}d"
    expect uma.get("/policies").text_at("items.0.holder") == "a\u{2028}b"
    expect uma.get("/policies/1/changes").text_at("items.0.action.driver.name") == "e\u{85}f"
    expect uma.get("/conflicts/1").text_at("change.action.driver.name") == "e\u{85}f"
    expect admin().get("/accounts").text_at("items.1.name") == "Al\nBo"

    rejected = uma.post("/conflicts/1/settlement", `{"decision":"reject"}`)
    expect rejected.status() == 200 and rejected.text_at("change.status") == "rejected"
    sale = enter(uma, 1, "03-15", remove_vehicle("VAN1"))
    expect sale.status() == 201 and sale.json_at("adjustment") == "-1060.00"
  })
}

test "a held driver whose name was saved before can still be applied" {
  with_saved_rows(names_saved_before, () => {
    uma = hire("uma", :underwriter)
    expect enter(uma, 1, "01-15", remove_driver("D100")).status() == 201
    applied = uma.post("/conflicts/1/settlement", `{"decision":"retry"}`)
    expect applied.text_at("policy.timeline.2.coverage.drivers.D100.name") == "e\u{85}f"
  })
}
