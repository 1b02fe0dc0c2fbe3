import server/scenarios
import ./account { signed_in }
import ./main { play }

with scenarios

test "two powders can't share a name, however it's spelled" {
  play(() => {
    admin = signed_in("admin")
    _ = admin.send(Server.powders.add(Details { name: "Silica", tolerance: 0.5 }))
    expect admin.send(Server.powders.add(Details { name: " SILICA ", tolerance: 1 })) fails e
      and e.message == "There's already a powder called Silica."
    expect admin.send(Server.powders.list()).size == 1
  })
}
