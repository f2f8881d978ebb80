import ../../share/listing { Address }
import ../cast { each_other_property, manse }
import ./samples { broken_by, chosen, drop_bo, listed, offered, put_details, put_status }

fn put_hall(edit state: State, address: Address) {
  details = Details { name: "Hall", address }
  if state.properties.has("hall") {
    put_details(edit state, details, id: "hall")
  } else {
    state.properties.insert("hall", Property { details, line: Line {} })
  }
}

test "the holders and their days don't change during a round" {
  expect broken_by(offered(), "tom", state => drop_bo(edit state)) is none
  expect broken_by(chosen([]), "tom", state => drop_bo(edit state))
    == "the holders and their days don't change during a round"
}

test "what's sold is the property that the holders were asked about" {
  (other, cheaper) =
    (each_other_property(), Details { ..manse(Line {}).details, asking_price: none })
  state = each(chosen([]), chosen([:matched]), chosen([:passed, :passed]))
  expect broken_by(offered(), "tom", it => put_details(edit it, other)) is none
  expect broken_by(state, "tom", it => put_details(edit it, cheaper)) is none
  expect broken_by(state, "tom", it => put_details(edit it, other))
    == "what's sold is the property that the holders were asked about"
}

test "no listing is given the address of another that's unsold" {
  var state = listed()
  if each(false, true) { put_hall(edit state, "3 Market Street") }
  put_status(edit state, each(:for_sale, :off_market))
  expect broken_by(state, "tom", it => put_hall(edit it, "14 Chapel Lane")) is none
  expect broken_by(state, "tom", it => put_hall(edit it, "12  chapel LANE"))
    == "no listing is given the address of another that's unsold"

  var shared = copy state
  put_hall(edit shared, "12 Chapel Lane")
  expect broken_by(shared, "tom", it => put_hall(edit it, "12  chapel LANE")) is none
  put_status(edit state, :sold(:outsider))
  expect broken_by(state, "tom", it => put_hall(edit it, "12 Chapel Lane")) is none
}
