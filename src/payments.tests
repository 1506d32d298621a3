import server/scenarios
import ./main { play }
import ./sample_house { busy_february, closing, person }

with scenarios

test "only the two people concerned can say that a share is paid, once its bill is closed" {
  play(() => {
    (elm, id) = busy_february()
    bo_id = person(elm.ann, elm.id, "Bo").id
    paying = Server.payments.set_paid(elm.id, id, bo_id, true)
    asking = Server.payments.outstanding(elm.id)
    expect elm.bo.send(paying) fails e and e.message == "That share isn't due."
    expect elm.bo.send(asking).is_empty()

    elm.ann.send(closing(elm.ann, elm.id, id))
    expect elm.ann.send(asking).map(debt => debt.cents) == [3700, 6100]
    expect elm.cy.send(asking).map(debt => debt.cents) == [6100]
    expect elm.cy.send(paying) fails e and e.kind is :forbidden
    elm.bo.send(paying)
    elm.ann.send(paying)
    expect elm.ann.send(asking).map(debt => debt.cents) == [6100]
    elm.ann.send(Server.payments.set_paid(elm.id, id, bo_id, false))
    expect elm.bo.send(asking).map(debt => debt.cents) == [3700]
  })
}
