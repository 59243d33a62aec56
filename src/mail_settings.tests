import server/scenarios { anonymous }
import ./helpers { signed_in }
import ./main
import ./people
import ./reset

test "with a relay but no sender, the admin signs in, and what needs mail is refused"
    with scenarios {
  settings: [Str] = [
    "ADMIN_EMAIL=admin@example.com", "ADMIN_PASSWORD=a-password", "SMTP=127.0.0.1:2525",
  ]

  scenarios.run(main.main, settings: settings, () => {
    admin = signed_in("admin")
    expect admin.send(Server.people.invite("Ann", "ann@example.com", :forecaster)) fails e
      and e.message == "This site can't send email yet."
    expect anonymous().send(Server.reset.send_link("admin@example.com")) fails e
      and e.message == "This site can't send email yet."
    expect admin.send(Server.people.list()).map(it => it.name) == ["Admin"]
  })
}
