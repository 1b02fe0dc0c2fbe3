// What every decision has in common: who may make it, on which count, and one at a time.
import calls { ExportCall, Seen }
import tasks
import server/scenarios
import ./account { signed_in }
import ./helpers { Works, february, march, restart_server, works_in_review }
import ./main { play }
import ./decisions
import ./counts
import ./people { invited }
import ./weighing
import ./reviews

with scenarios

// Accepts a batch, and returns what a manager could do next: accept, undo, close or return.
fn every_decision(works: Works) -> List<ExportCall<()>> {
  works.mia.send(works.accepting("Celadon", 1))
  [
    works.accepting("Blue", 1),
    works.taking_back(0),
    works.closing(),
    works.returning(),
  ]
}

test "a closed count is final, and no earlier month can follow it" {
  play(() => {
    works = works_in_review()
    decisions = every_decision(works)
    works.close()
    restart_server()
    for decision in decisions {
      expect works.mia.send(decision) fails e and e.message == "This count has already been closed."
    }

    expect works.review().accepted.size == 1 and works.suggested().is_empty()
    expect works.sam.send(Server.counts.start(february)) fails e
      and e.message == "A later month has already been counted."
  })
}

test "of four different decisions that are made at once, exactly one stands" {
  play(() => {
    works = works_in_review()
    (decisions, managers) = (every_decision(works), [copy works.mia, signed_in("admin")])
    simulate(only: [], () => {
      replies = tasks.map_index(4, i => managers[i % 2].post_call(decisions[i]))
      expect replies.count(reply => reply.status() == 200) == 1
      expect replies.all(reply => reply.status() < 500)
    })
  })
}

test "a storekeeper decides nothing, and once promoted can only return their own count" {
  play(() => {
    works = works_in_review()
    decisions = every_decision(works)
    for decision in decisions {
      expect works.sam.send(decision) fails e and e.message == "Only a manager can review a count."
    }

    works.promote_sam()
    for decision in decisions[..3] {
      expect works.sam.send(decision) fails e and e.message.contains("You handed this count in")
    }

    works.sam.send(decisions[3])
  })
}

test "whoever handed a count in still can't settle it once someone else has handed it in again" {
  play(() => {
    works = works_in_review()
    works.promote_sam()
    works.sam.send(works.returning())
    invited("sue").0.send(Server.weighing.hand_in(Seen.of(works.sheet(march)), ""))

    decisions = every_decision(works)
    for decision in decisions[..3] {
      expect works.sam.send(decision) fails e and e.message.contains("You handed this count in")
    }

    expect not works.sam.send(Server.reviews.get(march)).may_accept
    works.mia.send(decisions[2])
  })
}
