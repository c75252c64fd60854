import server/scenarios
import ./helpers { id_of, invited, signed_in }
import ./main { play }

test "only an admin can invite someone, give a role or disable an account" with scenarios {
  play(() => {
    (ann, _) = invited("ann", each(Role.support, Role.engineer))
    inviting = Server.people.invite("cy", "cy@example.com", :support)
    expect ann.send(inviting) fails e and e.kind is :forbidden
    for person in signed_in("admin").send(Server.people.list()) {
      expect ann.send(Server.people.set_role(person.id, :admin)) fails e and e.kind is :forbidden
      expect ann.send(Server.people.set_disabled(person.id, true)) fails e and e.kind is :forbidden
    }
  })
}

test "an admin can disable another, even the first, but not themselves" with scenarios {
  play(() => {
    ((ann, ann_id), first) = (invited("ann", :admin), signed_in("admin"))
    ann.send(Server.people.set_disabled(id_of(ann, "admin"), true))
    expect first.send(Server.people.list()) fails e and e.kind is :signed_out
    expect ann.send(Server.people.set_disabled(ann_id, true)) fails e and e.kind is :forbidden
  })
}
