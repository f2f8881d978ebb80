// Runs random sales on the real server and on the model in model.tests. After each step they have
// to agree on whether it was allowed, what everyone sees, and each person's mail, in order.
import calls { Edit, Seen }
import random
import time
import server/scenarios { Checkpoint, Reply, TestClient, checkpoint, kill, set_peer, start, wait }
import ../share/listing { Listing, Name, Paragraph }
import ../share/terms { Proposal, Terms }
import ./account { joined, signed_in }
import ./cast { line_of, manse, page_of, saving }
import ./main { play }
import ./model { Action, Bid, Model, ModelOffer, Paper, Readers, Who, members, turn_days }
import ./offers { OfferRef }
import ./paper { EntryRef, TurnRef }
import ./people { id_of }
import ./rounds { QuestionRef }
import ./sales { RoundRef }
import ./turns { Choice, PaperEntry, Question, Turn }

test "the server agrees with a plain model of a sale" (seed: u32) with scenarios {
  set_time_limit(5m)
  play(() => {
    var rng = random.new(seed)
    first_lines: [[Who]] = [
      [:ann, :bo],
      [:ann, :bo],
      [:edith, :ann],
      [:ann, :edith],
      [:bo, :ann, :edith],
      [:edith, :olga, :ann],
    ]
    var (sale, model) = set_up(first_lines[rng.below(6)])
    var steps_left = 60, hour_signed_in = model.hour
    while steps_left > 0 {
      // A session lasts 30 days, and a sale that has waits can take longer.
      if model.hour > hour_signed_in + 20 * 24 {
        sale.clients = members.map(who => signed_in(who.name))
        hour_signed_in = model.hour
      }

      since = checkpoint()
      match rng.below(22) {
        0 => {
          kill()
          start([])
        }
        1..=4 => {
          // An odd hour keeps every step clear of a deadline, which turns.tests covers.
          for _ in 0..25 { model.pass_an_hour() }
          if model.is_relay_down and rng.below(2) == 0 {
            wait(25h - 15m)
            set_peer("smtp", :ok)
            wait(15m)  // A letter is tried at least every ten minutes.
            model.mend_relay()
          } else {
            wait(25h)
          }
        }
        5..=7 if model.hours_to_wait() is not none and not model.is_relay_down => {
          wait(25h * 7)  // so that a sale gets past its wait
          for _ in 0..25 * 7 { model.pass_an_hour() }
        }
        8 | 9 => {
          set_peer("smtp", :down)
          model.is_relay_down = true
        }
        else => {
          (who, action) = pick(edit rng, model)
          earlier_entries = model.record.size
          status = sale.send(who, action, model).status()
          expect if model.act(who, action) { status == 200 } else { status is 400 | 403 | 404 }
          if model.record.size > earlier_entries {
            sale.expect_addresses(who, action, earlier_entries)
          }
        }
      }

      wait(10s)
      if not model.is_relay_down {
        expect mail_since(since) == replace(edit model.mail, []).sorted_by(it => Int(it.0))
      }

      for who in members { sale.expect_page(who, model) }
      steps_left = if model.is_sold { min(steps_left - 1, 4) } else { steps_left - 1 }
    }
  })
}

// Mostly picks someone who might be allowed, so that a sale gets somewhere.
fn pick(edit rng: random.Rng, model: Model) -> (Who, Action) {
  (anyone, buyer) = (members[rng.below(5)], [Who.olga, :pat][rng.below(2)])
  earliest = model.earliest_closing()
  bid = Bid { price: 100_001 + rng.below(2), closing: earliest + [-1, 0, 0, 9, 9][rng.below(5)] }
  lines: [[Who]] = [
    [:ann, :bo],
    [:bo, :ann],
    [:ann],
    [],
    [:olga, :bo],
    [:edith, :ann],
    [:bo, :edith],
    [:ann, :bo, :olga],
  ]
  later = model.later_holders().filter(it => it is not :edith)
  (likely, action): (Who, Action) = match rng.below(24) {
    _ if not later.is_empty() and rng.below(4) == 0 =>
      (later[rng.below(later.size)], :answer(rng.below(4) == 0))
    _ if model.whose_turn() == :edith and rng.below(4) > 0 => pick_on_paper(edit rng, model)
    20 => pick_on_paper(edit rng, model)
    21 | 22 => (buyer, :confirm_offer)
    23 => (:admin, :describe(rng.below(3)))
    0..=2 => (buyer, :make(bid))
    3..=5 => (buyer, :revise(bid))
    6 => (buyer, :withdraw)
    7 => (:admin, :decline(buyer))
    8..=10 => (:admin, :choose(buyer))
    11..=14 => {
      holder = model.whose_turn() else :ann
      (if holder is :edith { :admin } else { holder }, :answer(rng.below(3) == 0))
    }
    15 | 16 => (:admin, :finalize)
    17 => (:admin, :call_off)
    18 => (:admin, :set_on_market(not model.is_on_market or rng.below(2) == 0))
    else => (:admin, :name_holders(lines[rng.below(8)]))
  }

  (if rng.below(4) == 0 { anyone } else { likely }, action)
}

fn pick_on_paper(edit rng: random.Rng, model: Model) -> (Who, Action) {
  trustee = [Who.admin, :bo][rng.below(2)]
  is_served = model.round?.is_told == true
  match rng.below(10) {
    0 => (trustee, :enter(Paper.all[rng.below(4)], rng.below(2) == 0))
    1 | 2 => (trustee, :strike_out)
    3 => (trustee, :confirm)
    _ if model.round?.entry is some((author, _)) =>
      (if author is :bo { :admin } else { :bo }, :confirm)
    else => (trustee, :enter(Paper.all[rng.below(2) + if is_served { 2 } else { 0 }], true))
  }
}

data Sale { id: Text, clients: List<TestClient>, user_ids: List<Text> }

// Pat offers before he's made a trustee, and Bo is a trustee who may also be a holder.
fn set_up(line: [Who]) -> (Sale, Model) {
  admin = signed_in("admin")
  clients = [copy admin, joined("ann"), joined("bo"), joined("olga"), joined("pat")]
  id = admin.send(Server.properties.add(listing_with(line)))
  sale = Sale { id, clients, user_ids: members.map(who => id_of(admin, who.name)) }
  bid = Bid { price: 100_001, closing: 30 }
  cast.make_offer(sale.clients[Int(Who.pat)], sale.id, terms_of(bid))
  for who in [Who.bo, :pat] {
    admin.send(Server.people.set_role(sale.user_ids[Int(who)], :trustee))
  }

  wait(10s)

  var model = Model { line }
  model.offers[:pat] = ModelOffer { bid }
  model.record = [Readers { holders: true, buyer: none }, Readers { holders: false, buyer: :pat }]
  (sale, model)
}

fn listing_with(line: [Who], acres: Int = 0) -> Listing {
  var named = line_of(line.map(who => Name.of(who.name) else never), days: turn_days)
  if line.find(:edith) is some(place) { named.holders[place] = cast.on_paper("edith") }
  var listing = manse(named)
  listing.details.description = Paragraph.of("It has {acres} acres.") else never
  listing
}

fn terms_of(bid: Bid) -> Terms {
  closing = time.Date.read("2027-03-01")?.plus_days(bid.closing) else never
  Terms { price: cast.dollars(bid.price), closing }
}

// Whoever sends it, the call has all that the admin can see, so it's never refused as out of date.
fn Sale.send(self, who: Who, action: Action, model: Model) -> Reply {
  client = @clients[Int(who)]
  progress = page_of(@clients[0], @id).progress
  question = progress?.question else Question { round_id: "", terms: cast.terms_of(1) }
  round = Seen.of(RoundRef { property_id: @id, question, stage: progress?.stage else :cleared })
  turn = Seen.of(TurnRef {
    property_id: @id,
    turn: Turn { round_id: question.round_id, place: progress?.answers.size else 0 },
  })

  listed = listing_with(model.line, acres: model.acres)
  wording = Seen.of(listed.details.wording())
  desk = page_of(@clients[0], @id).card.desk
  made_up = PaperEntry { id: "", step: :notice(:posted), trustee_id: "" }
  entry = Seen.of(desk?.entry?.ref else EntryRef { property_id: @id, entry: made_up })
  match action {
    :enter(:handed_over, _) => client.post_call(Server.paper.enter_notice(turn, :handed_over))
    :enter(:posted, _) => client.post_call(Server.paper.enter_notice(turn, :posted))
    :enter(paper, is_right) => {
      reference: Text = if is_right and desk is some(found) { found.reference } else { "0000-0000" }
      choice: Choice = if paper is :matching { :match_offer } else { :pass }
      client.post_call(Server.paper.enter_answer(turn, choice, reference))
    }
    :confirm => client.post_call(Server.paper.confirm(entry))
    :strike_out => client.post_call(Server.paper.strike_out(entry, "It isn't signed."))
    :make(bid) =>
      client.post_call(Server.offers.make(@id, wording, Proposal { terms: terms_of(bid) }))
    :revise(bid) => {
      was = Proposal { terms: @offer_from(who).value.terms }
      client.post_call(Server.offers.revise(@id, wording, Edit.of(was, Proposal {
        terms: terms_of(bid),
      })))
    }
    :withdraw => client.post_call(Server.offers.withdraw(@offer_from(who)))
    :confirm_offer => client.post_call(Server.offers.confirm(@offer_from(who), wording))
    :decline(buyer) => client.post_call(Server.offers.decline(@offer_from(buyer)))
    :choose(buyer) =>
      client.post_call(Server.rounds.choose(@offer_from(buyer), cast.seen_line(@clients[0], @id)))
    :answer(is_match) => {
      seen = Seen.of(QuestionRef { property_id: @id, question })
      client.post_call(Server.rounds.answer(seen, if is_match { :match_offer } else { :pass }))
    }
    :finalize => client.post_call(Server.sales.finalize(round))
    :call_off => client.post_call(Server.sales.call_off(round, "We've thought again."))
    :set_on_market(is_on) => client.post_call(Server.properties.set_on_market(@id, is_on))
    :name_holders(line) =>
      client.post_call(saving(@id, listed, listing_with(line, acres: model.acres)))
    :describe(acres) =>
      client.post_call(saving(@id, listed, listing_with(model.line, acres: acres)))
  }
}

// If they've made none, this makes one up.
fn Sale.offer_from(self, buyer: Who) -> Seen<OfferRef> {
  (buyer_id, listed) = (@user_ids[Int(buyer)], page_of(@clients[0], @id).offers)
  if listed.first_where(it => it.ref.buyer_id == buyer_id) is some(offer) {
    return Seen.of(offer.ref)
  }

  Seen.of(OfferRef { property_id: @id, buyer_id, terms: cast.terms_of(1), status: :open })
}

fn Sale.expect_page(self, who: Who, model: Model) {
  page = page_of(@clients[Int(who)], @id)
  (is_trustee, is_holder) = (model.is_trustee(who), model.line.has(who))
  expect page.card.part == match model.line.find(who) {
    some(place) => :holder(place)
    none => if is_trustee { :trustee } else { :outsider }
  }

  expect page.card.phase == match (model.is_sold, model.is_on_market, model.round) {
    (true, _, _) => :sold
    (_, false, _) => :off_market
    (_, _, some(_)) => :under_offer
    else => :for_sale
  }

  expect page.wait_end.map(hours_until) == if is_trustee { model.hours_to_wait() } else { none }
  expect page.to_write_to.is_empty()
    != (is_trustee and model.losses.any(it => it.who is :edith and model.hour < it.hour + 14 * 24))
  expect (page.card.desk is not none) == (is_trustee and model.whose_turn() == :edith)
  expect page.holders.size == model.line.size
  expect page.line == if is_trustee { some(listing_with(model.line).line) } else { none }
  for place, holder in page.holders {
    name: Text = if is_trustee or is_holder { model.line[place].name } else { "Holder {place + 1}" }
    expect holder.name == name and (holder.contact is not none) == is_trustee
  }

  buyers = model.offers.keys().filter(it => is_trustee or it == who)
  expect page.offers.size == buyers.size
  for buyer in buyers {
    shown = page.offers.first_where(it => it.buyer == buyer.name) else panic("it's listed")
    offer = model.offers.get(buyer) else never
    expect shown.ref.terms == terms_of(offer.bid) and (shown.ref.status is :open) == offer.is_open
    expect shown.awaits_buyer == (offer.is_open and offer.acres != model.acres)
  }

  expect page.record.size == model.record.count(it => {
    is_trustee or (is_holder and it.holders) or it.buyer == who or it.open_buyers.has(who)
  })

  expect is_trustee
    or page.record.all(it => not it.text.contains("@") and not it.text.contains("Glebe"))

  expect (page.progress is not none)
    == (model.round is some(round) and (is_trustee or is_holder or round.buyer == who))
  (some(progress), some(round)) = (page.progress, model.round) else return
  expect progress.question.terms == terms_of(model.offers.get(round.buyer)?.bid else never)
  expect page.card.paper == match (model.whose_turn(), round.is_told, round.entry) {
    (some(:edith), false, _) => some(:unserved)
    (some(:edith), true, none) => some(:served)
    (some(:edith), true, some(_)) => some(:being_checked)
    else => none
  }

  expect progress.passed_ahead.map(place => model.line[place]) == round.will_pass
  expect progress.latest_end.map(hours_until) == match model.hours_left() {
    _ if model.whose_turn() is none or model.later_holders().has(:edith) => none
    left => left.map(it => it + 24 * turn_days * model.later_holders().size)
  }

  expect match progress.stage {
    :waiting(place) => model.whose_turn() == model.line[place]
      and page.card.deadline.map(hours_until) == model.hours_left()
    :matched(place) => round.is_matched and round.turn == place
    :cleared => not round.is_matched and round.turn == model.line.size
  }
}

fn hours_until(moment: Moment) -> Int { (moment - Clock.now()).ms().ceil_div(3_600_000) }

// People choose their own names, so the trustees' record has the address of whoever took a step,
// and of those whom it's about. A holder's is in the entry that named them.
fn Sale.expect_addresses(self, who: Who, action: Action, earlier_entries: Int) {
  page = page_of(@clients[0], @id)
  sentence = page.record.reversed()[earlier_entries].text
  named: List<Who> = match action {
    :answer(_) => []
    :decline(buyer) | :choose(buyer) => [who, buyer]
    :name_holders(line) => [who] + line
    else => [who]
  }

  for person in named {
    address: Text = if person is :edith { "3 Glebe Row" } else { "{person.name}@example.com" }
    expect sentence.contains("({address})")
  }

  if action is :finalize and page.progress?.stage == :cleared {
    buyer = page.offers.first_where(it => it.is_chosen) else panic("the chosen offer was sold")
    expect sentence.contains("({buyer.buyer_email})")
  }
}

// Also expects that no letter has a price, a buyer's name or a postal address.
fn mail_since(since: Checkpoint) -> List<(Who, Text)> {
  var letters = List<(Who, Text)>()
  for who in members {
    for letter in since.outgoing_calls("MAIL {who.name}@example.com") {
      subject = letter.header("subject")
      for secret in ["$", "100,00", "olga", "pat", "Glebe"] {
        expect not subject.contains(secret) and not letter.body.contains(secret)
      }

      letters.push((who, subject.replace("The Old Manse: ", "")))
    }
  }

  letters
}
