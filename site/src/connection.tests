import ./city { City }
import ./player { post_office, robin }

test "a connection that's open now says when it closes" {
  expect next_connection(City(1).sky(), post_office, robin, 20)
    == Connection { deck: robin, opens: 20, closes: 28 }
}

test "the horizon is further ahead than any lap" {
  expect City(each(1..20)).sky().tracks.all(track => track.size < horizon)
}
