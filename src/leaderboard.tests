import server/scenarios { anonymous, kill, start }
import ./account { joined, signed_in }
import ./forecasts { forecast }
import ./main { play, skip_days }
import ./moderation { cancel, posted, resolve }

// Rain is yes after four days, Snow is no after two, and Hail is no after one. Nothing else counts.
//
//         Rain          Snow          Hail          Points
//   Ann   80%: 4 × 21   30%: 2 × 16   60%: 1 × -11  105
//   Bo    90%: 4 × 24   90%: 2 × -56  100%: 1 × -75 -91
//   Cy    80%: 3 × 21   too late                    63
//   Di    too late
fn play_season() {
  (admin, ann, bo, cy, di) =
    (signed_in("admin"), joined("ann"), joined("bo"), joined("cy"), joined("di"))
  (rain, snow, hail) = (posted(admin, "Rain?"), posted(admin, "Snow?"), posted(admin, "Hail?"))
  (open, canceled) = (posted(admin), posted(admin))
  forecast(ann, rain, 80)
  forecast(ann, snow, 30)
  for id in [hail, open, canceled] { forecast(ann, id, 60) }
  for id in [rain, snow] { forecast(bo, id, 90) }
  forecast(bo, hail, 100)
  skip_days(1)
  forecast(cy, rain, 80)
  skip_days(3)
  forecast(cy, snow, 0)
  forecast(di, rain, 100)
  resolve(admin, rain, :yes, 5)
  resolve(admin, snow, :no, 3)
  resolve(admin, hail, :no, 2)
  cancel(admin, canceled)
}

test "the standings add up resolved questions, and last through a restart" with scenarios {
  play(() => {
    play_season()
    kill()
    start([])
    standings = signed_in("di").send(Server.leaderboard.current()).standings
    expect standings.map(it => "{it.name} {it.score.points()}")
      == ["ann 10500", "cy 6300", "bo -9100"]
    expect anonymous().send(Server.leaderboard.current()) fails e and e.kind is :signed_out
    expect anonymous().send(Server.leaderboard.track_record(standings[0].person_id)) fails e
      and e.kind is :signed_out
  })
}
