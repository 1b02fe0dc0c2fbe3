// Moving a count to another month.
import tasks
import server/scenarios
import ./account { signed_in }
import ./helpers {
  Works, december, february, history_of, january, march, open_works, restart_server,
  works_in_review,
}
import ./main { play }
import ./people { invited }
import ./reviews { Review }
import ./saved_count { Month }
import ./counts { Sheet }
import ./decisions
import ./overview

with scenarios

// January is closed, and March is in review.
fn works_after_january() -> Works {
  works = open_works()
  for month in [january, march] {
    works.weigh_everything(month)
    works.hand_in(month)
    if month == january { works.close(month) }
  }

  works
}

test "a count only moves to another month that has begun, and is later than every other count's" {
  play(() => {
    works = works_after_january()
    expect works.mia.send(Server.decisions.destinations(march)) == [february]
    for (to, why) in [
      (december, "A later month has already been counted."),
      (january, "That month has already been counted."),
      (march, "This count is already for that month."),
      (Month { year: 2027, month: 4 }, "That month hasn't begun yet."),
      (Month { year: 9999, month: 12 }, "That month hasn't begun yet."),
    ] {
      expect works.move(march, to) fails e and e.message == why
    }

    expect works.sam.send(works.moving(march, february)) fails e and e.kind is :forbidden
    expect history_of(works.mia).size == 2
  })
}

test "a moved count keeps everything but its month, which can then be counted again" {
  play(() => {
    works = works_after_january()
    works.add_recipe("Wash", [("Cobalt", 0.1)])
    works.mia.send(works.accepting("Wash", 1))
    works.mia.send(works.taking_back(0))
    works.mia.send(works.accepting("Celadon", 2))
    (sheet, review, history) = (works.sheet(march), works.review(), history_of(works.mia))
    works.move(march, february)
    restart_server()

    line = "mia moved it from March 2027 to February 2027"
    moved = works.review(february)
    expect works.sheet(february) == Sheet { ..sheet, month: february }
    expect moved == Review { ..review, turn: moved.turn }
    expect history_of(works.mia, february) == history + [line]
    expect history_of(works.sam, february) == ["sam started the count", "sam handed it in", line]
    expect works.sheet(march) fails e and e.kind is :not_found

    works.close(february)
    expect works.move(february, march) fails e
      and e.message == "This count has already been closed."
    works.weigh_everything(march)
    works.hand_in(march)
    expect works.review().accepted.is_empty() and history_of(works.mia).size == 2
  })
}

test "a count that the storekeepers have can't be moved" {
  play(() => {
    works = open_works()
    works.weigh_everything(march)
    expect works.move(march, february) fails e and e.message.contains("hasn't been handed in")
    works.hand_in(march)
    works.send_back()
    expect works.move(march, february) fails e and e.message.contains("has been returned")
  })
}

test "whoever handed a count in may move it once promoted, and still can't settle it" {
  play(() => {
    works = works_in_review()
    works.promote_sam()
    expect works.sam.send(works.moving(march, february)) == february
    for call in [works.accepting("Celadon", 2, february), works.closing(february)] {
      expect works.sam.send(call) fails e and e.message.contains("You handed this count in")
    }
  })
}

test "a screen from before a move decides nothing, whichever count has its month by then" {
  play(() => {
    (works, max) = (works_in_review(), invited("max", :manager).0)
    (turn, accepting) = (works.turn(), works.accepting("Celadon", 2))
    works.move(march, february)
    if each(true, false) {
      works.close(february)
      works.weigh_everything(march)
      works.hand_in(march)
    } else {
      works.move(february, march)
    }

    (review, history) = (works.review(), history_of(works.mia))
    for call in [
      Server.decisions.close(turn, ""),
      Server.decisions.send_back(turn, "Again."),
      accepting,
    ] {
      expect max.send(call) fails e and e.code == "changed_elsewhere"
    }

    expect max.send(Server.decisions.move(turn, february)) fails e and e.code == "changed_elsewhere"
    expect works.review() == review and history_of(works.mia) == history
  })
}

test "of two moves and a batch at once, exactly one stands" {
  play(() => {
    works = works_in_review()
    racing = [
      works.mia.new_call(works.moving(march, february)),
      signed_in("admin").new_call(works.moving(march, january)),
      works.mia.new_call(works.accepting("Celadon", 2)),
    ]
    simulate(only: [], () => {
      statuses = tasks.map_index(3, i => racing[i].send().status())
      expect statuses.count(it => it == 200) == 1 and statuses.all(it => it < 500)
      month = [february, january, march][statuses.find(200) else panic("one did")]
      expect works.mia.send(Server.overview.list()).map(it => it.month) == [month]
      expect history_of(works.mia, month).size == 3
    })
  })
}

test "a count is moved once, with its batches, even if the server crashes or its disk fails" {
  set_time_limit(120s)
  play(() => {
    works = works_in_review()
    works.mia.send(works.accepting("Celadon", 2))
    (mia, moving) =
      (works.mia.with_header("idempotency-key", "first"), works.moving(march, february))
    _ = simulate(() => mia.post_call(moving))
    expect mia.send(moving) == february
    expect works.review(february).accepted.size == 1 and history_of(works.mia, february).size == 4
  })
}
