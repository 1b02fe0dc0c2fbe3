// The powders that a return asks to have weighed again. helpers.tests has the count.
import calls { Seen }
import server/scenarios { kill, start }
import ./helpers { doubtful_works, history_of, march, open_works, returned_works }
import ./main { play }
import ./counts
import ./overview

with scenarios

const both_asked = "mia returned it, to have Clay and Silica weighed again"

test "a return marks the ticked powders, names them in everyone's history, and keeps the weights" {
  play(() => {
    works = returned_works()
    expect works.to_weigh_again() == ["Clay", "Silica"]
    expect works.sheet(march).rows.map(row => "{row.book else 0} {row.counted else 0}")
      == ["2000.000 2000.201", "2000.000 2000.000", "2000.000 1999.500", "2000.000 1964.000"]
    for reader in [copy works.mia, copy works.sam] {
      expect history_of(reader)[2..] == [both_asked]
      expect reader.send(Server.overview.history(march))[2].note == "Look on the top shelf"
    }
  })
}

test "any powder can be ticked, but a reason is still needed" {
  play(() => {
    works = doubtful_works()
    expect works.mia.send(works.returning(["Cobalt"], reason: " ")) fails e
      and e.message == "Tell the storekeepers what to check."
    expect works.sheet(march).status is :in_review
    works.mia.send(works.returning(["Cobalt"]))
    expect works.to_weigh_again() == ["Cobalt"]
    expect history_of(works.sam)[2..] == ["mia returned it, to have Cobalt weighed again"]
  })
}

test "a return with nothing ticked names no powder, and can be handed in at once" {
  play(() => {
    works = doubtful_works()
    works.mia.send(works.returning([]))
    expect works.to_weigh_again().is_empty() and history_of(works.sam)[2..] == ["mia returned it"]
    works.hand_in(march)
  })
}

test "a powder that was added after the hand-in can't be ticked" {
  play(() => {
    works = doubtful_works()
    works.add_powder("Talc", 0.1)
    expect works.mia.send(works.returning(["Clay", "Talc"])) fails e
      and e.message == "That powder isn't on this count."
    expect works.sheet(march).status is :in_review
  })
}

test "the history names the powders as they were handed in, in order whatever their capitals" {
  play(() => {
    works = open_works()
    works.edit_powder("Silica", details => { details.name = "agate" })
    _ = works.sam.send(Server.counts.start(march))
    for row in works.sheet(march).rows {
      works.enter(march, row.name, :book, 5)
      works.enter(march, row.name, :counted, 4)
    }

    works.hand_in(march)
    works.edit_powder("Clay", details => { details.name = "Kaolin" })
    kill()
    start([])
    works.mia.send(works.returning(["Kaolin", "Feldspar", "agate"]))
    expect history_of(works.sam)[2..]
      == ["mia returned it, to have agate, Clay, and Feldspar weighed again"]
    expect works.to_weigh_again() == ["agate", "Feldspar", "Kaolin"]
  })
}

test "a mark stays through a rename, a new tolerance and a restart" {
  play(() => {
    works = returned_works()
    works.edit_powder("Clay", details => {
      details.name = "Ball clay"
      details.tolerance = 1
    })

    kill()
    start([])
    expect works.to_weigh_again() == ["Ball clay", "Silica"]
    expect works.mia.send(Server.counts.sheet(march)) == works.sheet(march)
    expect history_of(works.sam)[2] == both_asked
  })
}
