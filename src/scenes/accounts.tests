// Signing up, logging in and out, and the names that an account can have.
import json
import server/members
import server/rules
import server/saved_state
import server/scenarios { Reply, anonymous, as_user, kill, start }
import /src/main
import /src/state { database }
import ./helpers/replies { outcome_of }
import ./helpers/scene { sign_up, with_a_key, with_server }
import ./helpers/team { create_project }

fn credentials(name: Str, password: Str = "a long password") -> Text {
  json.object().put("name", name).put("password", password).finish()
}

fn try_sign_up(name: Str) -> Reply { anonymous().post("/join", credentials(name)) }

// Pieces of a name that mean something in an address, a path or a query, or that aren't ASCII.
const name_pieces: List<Text> = ["ann", "É", "@", ".org", " ", "/", "%41", "+", "?", "#", ":", "船"]
type NamePiece = Int where 0 <= it < 12

// These accounts are from when a name could be an address.
fn add_addresses() {
  with saved_state.Store = database.open() {
    hash = members.hash_password("a long password", database)
    database.change(rules.no_caller(), (_, tx) => {
      for name in ["ann@north.example", "bo@north.example"] {
        _ = members.add_account(edit tx, name, hash, database)
      }
    })

    database.close()
  }
}

fn main_with_addresses() -> u8 {
  add_addresses() catch e { panic("{e}") }
  main.main()
}

test "an email address can't be a name, since nobody could appoint it" with scenarios {
  with_server(() => {
    refusal = try_sign_up("ann@north.example")
    expect refusal.status() == 400 and refusal.text_at("error") == "bad_name"
    expect try_sign_up("ann").status() == 200
  })
}

test "whoever can sign up can be appointed and dismissed" (pieces: [NamePiece; 2]) with scenarios {
  with_server(() => {
    sue = sign_up("sue")
    path = "/projects/{create_project(sue).text_at("id")}"
    for middle in name_pieces {
      name = name_pieces[pieces[0]] + middle + name_pieces[pieces[1]]
      joined = try_sign_up(name)
      if joined.status() != 200 {
        expect joined.text_at("error") == "bad_name"
        continue
      }

      (member, place) = (as_user(name).with_login(joined), "{path}/crew/{name.percent_encode()}")
      expect sue.put(place, `{"role": "vessel"}`).status() == 200
      expect member.get(path).status() == 200
      expect sue.delete(place).status() == 204
      expect member.get(path).status() == 404
    }
  })
}

test "a founder whose name is an address can be demoted and dismissed" with scenarios {
  scenarios.run(main_with_addresses, settings: [with_a_key], () => {
    login = anonymous().post("/login", "name=ann@north.example&password=a+long+password", :form)
    (ann, sue) = (as_user("ann").with_login(login), sign_up("sue"))
    path = "/projects/{create_project(ann).text_at("id")}"
    expect ann.put("{path}/crew/sue", `{"role": "superintendent"}`).status() == 200

    expect sue.put("{path}/crew/ann@north.example", `{"role": "vessel"}`).status() == 200
    expect ann.get("{path}/crew").status() == 403
    expect sue.delete("{path}/crew/ann@north.example").status() == 204
    expect ann.get(path).status() == 404

    // Nobody has checked whose address this is, so it isn't let in.
    expect sue.put("{path}/crew/bo@north.example", `{"role": "vessel"}`).status() == 404
  })
}

test "logging out ends just that token, and it stays ended after a restart" with scenarios {
  with_server(() => {
    first = as_user("ann").with_login(try_sign_up("ann"))
    second = as_user("ann").with_login(anonymous().post("/login", credentials("ann")))
    expect anonymous().post("/login", credentials("ann", "another password")).status() == 401
    expect outcome_of(first.post("/logout", "")) == "done"

    kill()
    start([])
    expect first.get("/projects").status() == 401 and second.get("/projects").status() == 200
  })
}
