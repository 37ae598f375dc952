import keys { KeyChecks }
import server/scenarios
import server/test_db
import ./main { fake_keys, with_server }
import ./samples { Draft, Thing, Verb }

with scenarios
with Keys, KeyChecks = fake_keys()

test "an action counts toward the limit just if it does once it's saved" {
  with_server(() => {
    for thing in Thing.all {
      for verb in Verb.all {
        action = Draft { day: :first, thing, verb, amount: 1 }.action()
        answer = test_db.rows("""
          select ({saved_action_counts})::text from (select {json.AsText(action)}::jsonb) as saved (action)
          """)
        expect answer[0][0] == "{action_counts(action)}"
      }
    }
  })
}
