import server/scenarios { anonymous }
import ./helpers { february, march, open_works }
import ./main { play }
import ./people { invited }
import ./weighing

with scenarios

test "one count is open at a time, and none is for the future" {
  play(() => {
    sam = open_works().sam
    expect sam.send(Server.counts.startable())[..2] == [march, february]
    expect sam.send(Server.counts.start(Month { year: each(2027, 9999), month: 4 })) fails e
      and e.message == "That month hasn't begun yet."
    _ = sam.send(Server.counts.start(february))
    expect sam.send(Server.counts.start(february)) fails e
      and e.message.contains("already been started")
    expect sam.send(Server.counts.start(march)) fails e and e.message.contains("has to be closed")
    expect sam.send(Server.counts.startable()).is_empty()
  })
}

test "there's no count without powders" {
  play(() => {
    expect invited("sam").0.send(Server.counts.start(march)) fails e
      and e.message.contains("nothing to count")
  })
}

test "only a storekeeper starts a count or discards it" {
  play(() => {
    works = open_works()
    expect works.mia.send(Server.counts.start(march)) fails e and e.kind is :forbidden
    works.start(march)
    expect anonymous().send(Server.counts.sheet(march)) fails e and e.kind is :signed_out

    outdated = Server.counts.discard(Seen.of(works.sheet(march)))
    works.enter(march, "Clay", :book, 9)
    expect works.sam.send(outdated) fails e and e.code == "changed_elsewhere"

    discarding = Server.counts.discard(Seen.of(works.sam.send(Server.counts.sheet(march))))
    expect works.mia.send(discarding) fails e and e.kind is :forbidden
    works.sam.send(discarding)
    expect works.sam.send(Server.counts.start(february)) == february
  })
}

test "a screen of one count can't change a later count of the same month" {
  play(() => {
    works = open_works()
    works.weigh_everything(march)
    seen = Seen.of(works.sheet(march))
    works.sam.send(Server.counts.discard(seen))
    works.weigh_everything(march)
    for call in [Server.counts.discard(seen), Server.weighing.hand_in(seen, "")] {
      expect works.sam.send(call) fails e and e.code == "changed_elsewhere"
    }
  })
}

test "a month begins when it first does anywhere" {
  first_midnight = time.parse("2027-03-01T00:00:00+14:00") else panic("that's a time")
  expect this_month(first_midnight) == march and this_month(first_midnight - 1s) == february
}
