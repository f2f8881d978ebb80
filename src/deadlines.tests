// A holder's days wait for the letter that tells them of their turn.
import server/scenarios { set_peer, wait }
import ./cast { with_offer }
import ./main { play }

with scenarios

test "a mail outage doesn't let the outsider buy from under holders who were never told" {
  play(() => {
    sale = with_offer()
    set_peer("smtp", :down)
    sale.choose()
    wait(24h * 15)
    expect sale.finalize() fails e and e.message.contains("until every holder has passed")
  })
}
