import ./samples { routes }
import ./track { Track }

fn gaps(move: Move, piece: Piece) -> List<Int> {
  List.filled_by(move.length(), step => move.gap(piece, step))
}

test "a slide has one route, and has to stay on its track" {
  flat = Piece { name: "flat", travel: :slide(-3) }
  back = Move { piece: 1, origin: 3, steps: -2 }
  expect Track(flat).pose_count() == 7
  expect routes(flat, 1, 3, 1) == [back] and routes(flat, 1, 3, 3).is_empty()
  expect gaps(back, flat) == [5, 3] and back.target(flat) == 1
  expect back.is_on_track(flat) and not Move { ..back, steps: each(-4, 0, 1) }.is_on_track(flat)
}

test "a turntable can go either way, and past notch 0" {
  revolve = Piece { name: "revolve", travel: :turn(5), pace: 3 }
  ways = routes(revolve, 1, 4, 1)
  expect Track(revolve).pose_count() == 10
  expect ways.map(way => gaps(way, revolve)) == [[9, 1], [7, 5, 3]]
  expect ways.all(way => way.target(revolve) == 1 and way.is_on_track(revolve))
  expect ways[0].ticks(revolve, 2) == 10
}
