import server/saved_state
import server/scenarios { checkpoint, kill, run_command, start }
import ./account { signed_in }
import ./cast { list_manse, name_holders }
import ./main
import ./mailings { inbox }

with scenarios

fn either_release() -> u8 {
  [property_id] = Env.args() else return main.main()
  queue_letters(property_id) catch _ { return 1 }
  0
}

// Queues letters to Ann as an earlier release did, and sends none.
fn queue_letters(property_id: Str) {
  with saved_state.Store = database.open(state.store_options) {
    for number in 0..20 {
      letter = Letter { to: "ann@example.com", subject: "Letter {number}", body: "", property_id }
      database.change(rules.no_caller(), (_, tx) => Outbox {}.add(edit tx, letter.to, letter))
      _ = tasks.sleep(1s)
    }
  }
}

test "letters that an earlier release left waiting go in order, and before any new one" {
  scenarios.run(either_release, settings: main.settings_in("UTC"), () => {
    id = list_manse(signed_in("admin"), [])
    kill()
    expect run_command(id).exit_code == 0
    since = checkpoint()
    start([])
    name_holders(signed_in("admin"), id, ["Ann"])
    expect inbox(since, "ann")
      == List.filled_by(20, number => "Letter {number}") + ["You have first refusal"]
  })
}
