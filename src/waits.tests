import server/scenarios
import ./cast { name_holders, with_round }
import ./main { play }

with scenarios

test "a trustee can't undo a match at once by taking its holder off" {
  play(() => {
    sale = with_round()
    sale.answer(sale.ann, :match_offer)
    sale.call_off()
    expect name_holders(sale.trustee, sale.id, []).status() == 200
    expect sale.choose() fails e and e.kind is :invalid
    expect sale.standing() == "no round"
  })
}
