// Taking a batch back, returning a count, and closing one.
import calls { ExportCall, Seen }
import tasks
import server/scenarios
import ./account { signed_in }
import ./helpers { Works, february, march, restart_server, works_in_review }
import ./main { play }
import ./decisions
import ./counts
import ./people { invited }
import ./weighing
import ./reviews

with scenarios

// Accepts a batch, and returns what a manager could do next: accept, undo, close or return.
fn every_decision(works: Works) -> List<ExportCall<()>> {
  works.mia.send(works.accepting("Celadon", 1))
  [
    works.accepting("Blue", 1),
    works.taking_back(0),
    works.closing(),
    works.returning(),
  ]
}

test "taking a batch back frees its powder, and only its own" {
  play(() => {
    works = works_in_review()
    works.mia.send(works.accepting("Celadon", 2))
    works.mia.send(works.accepting("Blue", 1))
    blue = works.review().accepted[1].id
    works.mia.send(Server.decisions.undo(works.turn(), blue))
    expect works.suggested() == ["1 Blue: 9.9 kg"]
    expect works.mia.send(Server.decisions.undo(works.turn(), blue)) fails e
      and e.kind is :not_found
  })
}

test "a returned count loses its batches, and is judged afresh on its new weights" {
  play(() => {
    works = works_in_review()
    works.mia.send(works.accepting("Celadon", 2))
    old_turn = works.turn()
    expect works.mia.send(Server.decisions.send_back(old_turn, " ")) fails e
      and e.message == "Tell the storekeepers what to check."
    works.mia.send(Server.decisions.send_back(old_turn, "Look for the clay."))
    expect works.close() fails e
      and e.message == "This count has been returned to the storekeepers."
    expect works.discard(march) fails e and e.message.contains("can't be discarded")

    works.enter(march, "Clay", :counted, 90)
    works.hand_in(march)
    expect works.suggested() == ["3 Clear: 30 kg", "1 Blue: 10.2 kg"]
    expect works.mia.send(Server.decisions.close(old_turn, "")) fails e
      and e.code == "changed_elsewhere"
  })
}

test "a closed count is final, and no earlier month can follow it" {
  play(() => {
    works = works_in_review()
    decisions = every_decision(works)
    works.close()
    restart_server()
    for decision in decisions {
      expect works.mia.send(decision) fails e and e.message == "This count has already been closed."
    }

    expect works.review().accepted.size == 1 and works.suggested().is_empty()
    expect works.sam.send(Server.counts.start(february)) fails e
      and e.message == "A later month has already been counted."
  })
}

test "of four different decisions that are made at once, exactly one stands" {
  play(() => {
    works = works_in_review()
    (decisions, managers) = (every_decision(works), [copy works.mia, signed_in("admin")])
    simulate(only: [], () => {
      replies = tasks.map_index(4, i => managers[i % 2].post_call(decisions[i]))
      expect replies.count(reply => reply.status() == 200) == 1
      expect replies.all(reply => reply.status() < 500)
    })
  })
}

test "a storekeeper decides nothing, and once promoted can only return their own count" {
  play(() => {
    works = works_in_review()
    decisions = every_decision(works)
    for decision in decisions {
      expect works.sam.send(decision) fails e and e.message == "Only a manager can review a count."
    }

    works.promote_sam()
    for decision in decisions[..3] {
      expect works.sam.send(decision) fails e and e.message.contains("You handed this count in")
    }

    works.sam.send(decisions[3])
  })
}

test "whoever handed a count in still can't settle it once someone else has handed it in again" {
  play(() => {
    works = works_in_review()
    works.promote_sam()
    works.sam.send(works.returning())
    invited("sue").0.send(Server.weighing.hand_in(Seen.of(works.sheet(march)), ""))

    decisions = every_decision(works)
    for decision in decisions[..3] {
      expect works.sam.send(decision) fails e and e.message.contains("You handed this count in")
    }

    expect not works.sam.send(Server.reviews.get(march)).may_accept
    works.mia.send(decisions[2])
  })
}
