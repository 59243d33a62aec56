import server/access_test { Customer }
import server/scenarios { anonymous }
import server/two_worlds
import ./helpers {
  cancel, entering, finish_season, forecast, id_of, invited, joined, play, posted, posted_in,
  rename_season, resolve, signed_in, skip_days, started,
}
import ./people

// This fails if someone can see or change what's another's, or use what's only for moderators. It
// finds each export by itself, and lets through just those that are listed as shared.
test "each route keeps users apart" with scenarios {
  set_time_limit(5m)
  access_test.run(play, set_up_users, [
    :shared("/_calls/account/join"),
    :shared("/_calls/reset/*"),
    :shared("/_calls/questions/*"),
    :shared("/_calls/results/*"),
    :shared("/_calls/leaderboard/*"),
    :shared("/_calls/track_record/*"),
    :shared("/_calls/seasons/list"),
    :shared("/_calls/season_results/*"),
    :shared_input("/_calls/forecasts/*", "question_id"),
  ])
}

// The test above lets a `:shared` route send anything. This one plays a scene twice, changing only
// a secret, and fails if any route then sends an outsider something different.
test "only moderators can tell what a forecaster's email address is" with scenarios {
  set_time_limit(5m)
  two_worlds.run(play, worlds => {
    (admin, (bo, _)) = (signed_in("admin"), invited("bo"))
    _ = worlds.secretly_either(
      owner: admin,
      outsiders: [bo, anonymous()],
      () => admin.post_call(Server.people.invite("Ann", "ann@example.com", :forecaster)),
      () => admin.post_call(Server.people.invite("Ann", "amy@example.com", :forecaster)),
    )
  })
}

// Ann also has a forecast on a resolved question, so the routes that reveal forecasts have
// something to say about her.
test "nobody can tell what Ann forecast on an open or a canceled question" with scenarios {
  set_time_limit(5m)
  two_worlds.run(play, worlds => {
    (admin, ann, bo) = (signed_in("admin"), joined("ann"), joined("bo"))
    (spring, winter) = (started(admin, "Spring"), started(admin, "Winter"))
    (open, canceled, resolved) = (
      posted_in(admin, spring, 1, "A"),
      posted_in(admin, winter, 2, "C"),
      posted_in(admin, spring, 5, "B"),
    )
    forecast(ann, resolved, 60)
    _ = worlds.secretly_either(
      owner: ann,
      outsiders: [bo, admin, anonymous()],
      () => {
        forecast(ann, canceled, 85, "Likely.")
        ann.post_call(entering(ann, open, 95, "Certain."))
      },
      () => {
        forecast(ann, canceled, 15, "Unlikely.")
        ann.post_call(entering(ann, open, 5, "Hopeless."))
      },
    )

    for id in [open, canceled, resolved] { forecast(bo, id, 40) }
    skip_days(1)
    cancel(admin, canceled)
    rename_season(admin, spring, "Early spring")
    finish_season(admin, winter)
    resolve(admin, resolved, :yes, 2)
  })
}

// Ann and Bo are both ranked, so each can be picked in the season's list of questions.
test "nobody can tell which open or canceled questions Ann forecast on, if the counts are the same"
    with scenarios {
  set_time_limit(5m)
  two_worlds.run(play, worlds => {
    (admin, ann, bo) = (signed_in("admin"), joined("ann"), joined("bo"))
    spring = started(admin, "Spring")
    ids = ["A", "B", "C"].map(title => posted_in(admin, spring, 2, title))
    for person in [ann, bo] { forecast(person, ids[0], 60) }
    _ = worlds.secretly_either(
      owner: ann,
      outsiders: [admin],
      () => {
        forecast(bo, ids[1], 70)
        ann.post_call(entering(ann, ids[2], 70))
      },
      () => {
        forecast(ann, ids[1], 70)
        bo.post_call(entering(bo, ids[2], 70))
      },
    )

    skip_days(1)
    resolve(admin, ids[0], :yes, 2)
    cancel(admin, ids[1])

    // The test can't make up a withdrawal by itself.
    admin.send(Server.people.invite("Cy", "cy@example.com", :forecaster))
    admin.send(Server.people.withdraw(id_of(admin, "cy")))
  })
}

// Her two forecasts are swapped, so the season's saved figures are the same in both worlds.
test "nobody can tell what Ann forecast on a question that was canceled after its season finished"
    with scenarios {
  set_time_limit(5m)
  two_worlds.run(play, worlds => {
    (admin, ann) = (signed_in("admin"), joined("ann"))
    spring = started(admin, "Spring")
    ids = ["A", "B"].map(title => posted_in(admin, spring, 2, title))
    _ = worlds.secretly_either(
      owner: ann,
      outsiders: [admin],
      () => {
        forecast(ann, ids[0], 60)
        ann.post_call(entering(ann, ids[1], 90))
      },
      () => {
        forecast(ann, ids[0], 90)
        ann.post_call(entering(ann, ids[1], 60))
      },
    )

    skip_days(1)
    for id in ids { resolve(admin, id, :yes, 2) }
    finish_season(admin, spring)
    for id in ids { cancel(admin, id) }
    rename_season(admin, started(admin, "Summer"), "Early summer")  // so that renaming is tried too
  })
}

// What a moderator may use comes after `except`, so a route that's added later has to be refused.
const only_for_admins = """
  /_calls/people/* except /_calls/people/list /_calls/people/invite /_calls/people/withdraw
  """

// This is called for each of two forecasters, on one server.
fn set_up_users(name: Str) -> Customer {
  (user, signed_out, admin) = (joined(name), joined("old-{name}"), signed_in("admin"))
  expect signed_out.post("/_calls/sign_out", "").status() == 204
  ((clerk, _), (leaver, leaver_id)) =
    (invited("clerk-{name}", :moderator), invited("left-{name}", :moderator))
  forecast(user, posted(admin), 70, "What {name} heard.")
  Customer {
    people: [user],
    staff: [copy admin, copy clerk],  // They may see every user's data.
    staff_only: [
      "/_calls/people/*",
      "/_calls/moderation/*",
      "/_calls/seasons/* except /_calls/seasons/list",
    ],
    refused: [
      (signed_out, "/_calls/account/me"),
      (clerk, only_for_admins),
      (clerk, "/_calls/seasons/finish"),
    ],
    leavers: [(leaver, admin.new_call(Server.people.set_disabled(leaver_id, true)))],
  }
}
