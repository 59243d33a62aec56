// Starts the server on data that has namesakes, as older releases could save.
import server/members
import server/rules
import server/saved_state
import server/scenarios
import server/store
import ./account { joined, rename_to, signed_in }
import ./forecasts { forecast }
import ./main { play_with }
import ./moderation { posted }
import ./people
import ./state { UserName }

// These names have no index and no rules.
type OlderState { names: store.Table<Text, UserName> = store.Table() }

OlderState is store.Tables

OlderState is saved_state.Stored {
  keeps_members = true
  keeps_jobs = true

  fn rules(_before: OlderState, _after: OlderState, edit _tx: saved_state.Tx) {}
}

const older_database = saved_state.Database<OlderState>.new()

fn save_older_data() {
  with saved_state.Store = older_database.open(state.store_options) {
    password = members.hash_password("a-password", older_database)
    save_account("mo@example.com", "Admin", password)
    save_account("sam1@example.com", "Sam", password)
    save_account("sam2@example.com", "Sam", password)
    save_account("sam3@example.com", "Sam", members.no_password())
  }
}

fn save_account(email: Str, name: UserName, password: members.PasswordHash) {
  older_database.change(rules.no_caller(), (db, tx) => {
    member = members.add_account(edit tx, email, password, older_database)
    db.names.insert(member.id, name)
  })
}

fn main_on_older_data() -> u8 {
  save_older_data() catch e { panic("{e}") }
  main.main()
}

test "saved namesakes go on playing, and nobody else gets their name" with scenarios {
  play_with(main_on_older_data, () => {
    (admin, first, second) = (signed_in("admin"), signed_in("sam1"), signed_in("sam2"))
    expect admin.send(Server.account.me()).name == "Admin 2"
    id = posted(admin)
    for sam in [first, second] {
      expect sam.send(Server.account.me()).name == "Sam"
      forecast(sam, id, 70)
    }

    expect rename_to(joined("bo"), "Sam") fails e and e.message == "That name is taken."
    admin.send(Server.people.invite("Sam", "sam3@example.com", :forecaster))
    rename_to(first, "SAM")
    rename_to(first, "Sam Lee")
    expect rename_to(first, "Sam") fails e and e.message == "That name is taken."
    rename_to(second, "Sam Wu")
  })
}
