// A plain model of one property, written from README.md and NOTES.md. It calls none of the server's
// code. routes.tests runs it beside the real server.

pub type Who = admin | ann | bo | olga | pat | edith

// Edith has no email, so she doesn't sign in.
pub const members: List<Who> = [:admin, :ann, :bo, :olga, :pat]

pub type Paper = handed_over | posted | matching | passing

// `closing` counts days from March 1, 2027.
pub data Bid { price: Int, closing: Int }

pub type Action =
  | make(Bid)
  | revise(Bid)
  | withdraw
  | confirm_offer
  | decline(buyer: Who)
  | choose(buyer: Who)
  | answer(is_match: Bool)
  | finalize
  | call_off
  | set_on_market(Bool)
  | name_holders(List<Who>)
  | describe(acres: Int)
  | enter(Paper, has_right_reference: Bool)
  | confirm
  | strike_out

pub const turn_days = 2

pub data ModelOffer { bid: Bid, acres: Int = 0, is_open: Bool = true }

pub data ModelRound {
  buyer: Who,
  turn: Int = 0,
  hours_used: Int = 0,
  hours_allowed: Int = 24 * turn_days,
  is_told: Bool = false,
  entry: (Who, Paper)? = none,
  is_matched: Bool = false,
  will_pass: List<Who> = [],
}

// A place that someone lost, and hasn't had back.
pub data Loss { who: Who, place: Int, hour: Int }

// Who may read an entry in the record, apart from the trustees.
pub data Readers { holders: Bool, buyer: Who?, open_buyers: List<Who> = [] }

// Pat and Bo have a trustee's rank, as the admin does.
pub data Model {
  line: List<Who>,
  acres: Int = 0,  // This is what the description says.
  offers: Map<Who, ModelOffer> = Map(),
  round: ModelRound? = none,
  losses: List<Loss> = [],
  was_edith_served: Bool = false,
  is_on_market: Bool = true,
  is_sold: Bool = false,
  is_relay_down: Bool = false,
  hour: Int = 9,
  record: List<Readers> = [],
  mail: List<(Who, Text)> = [],  // This waits, in order, for as long as the relay is down.
}

pub fn Model.is_trustee(self, who: Who) -> Bool {
  who is :admin | :bo | :pat and not @line.has(who) and not @offers.has(who)
}

pub fn Model.whose_turn(self) -> Who? {
  round = try @round
  if round.is_matched { none } else { @line.get(round.turn) }
}

// Those whose turn is still to come, and who haven't passed ahead.
pub fn Model.later_holders(self) -> List<Who> {
  (some(_), some(round)) = (@whose_turn(), @round) else return []
  @line[round.turn + 1..].filter(it => not round.will_pass.has(it))
}

pub fn Model.hours_to_wait(self) -> Int? {
  last = try @losses.map(it => it.hour).max()
  if @hour < last + 14 * 24 { last + 14 * 24 - @hour } else { none }
}

// Returns whether the action is allowed. If it isn't, nothing changes.
pub fn Model.act(edit self, who: Who, action: Action) -> Bool {
  if @is_sold { return false }
  (is_trustee, is_chosen) = (@is_trustee(who), @round?.buyer == who)
  (is_matched, has_round) = (@round?.is_matched == true, @round is not none)
  match action {
    :make(bid) => {
      if is_trustee or @line.has(who) or @has_open_offer(who) or is_chosen { return false }
      if not @is_on_market or not @has_room(bid) { return false }
      @offers[who] = ModelOffer { bid, acres: @acres }
      @tell_trustees(who, "An offer has come in")
    }
    :revise(bid) => {
      if not @has_open_offer(who) or not @is_on_market { return false }
      if @offers.get(who)?.bid == bid { return true }
      if @line.has(who) or (is_chosen and is_matched) or not @has_room(bid) { return false }
      @offers[who] = ModelOffer { bid, acres: @acres }
      @tell_trustees(who, "An offer has changed")
      if is_chosen {
        @tell(copy @line, "The terms have changed")
        @set_round(ModelRound { buyer: who })
      }
    }
    :withdraw => {
      if not @has_open_offer(who) { return false }
      @close_offer(who)
      @tell_trustees(who, "An offer was withdrawn")
      if is_chosen and not is_matched { @end_round(copy @line, "The offer was withdrawn") }
    }
    :confirm_offer => {
      if not @has_open_offer(who) or not @is_on_market { return false }
      edit offer = @offers.get(who) else never
      if replace(edit offer.acres, @acres) != @acres {
        @record.push(Readers { holders: false, buyer: who })
      }
    }
    :decline(buyer) => {
      if not is_trustee or not @has_open_offer(buyer) or @round?.buyer == buyer { return false }
      @close_offer(buyer)
      @record.push(Readers { holders: false, buyer })
      @tell([buyer], "Your offer was declined")
    }
    :choose(buyer) => {
      if not is_trustee or has_round or not @is_on_market or @hours_to_wait() is not none {
        return false
      }

      offer = @offers.get(buyer) else return false
      if not offer.is_open or offer.acres != @acres or not @has_room(offer.bid) { return false }
      if @line.has(:edith) and @trustees().size < 2 { return false }
      @tell([buyer], "Your offer was chosen")
      @set_round(ModelRound { buyer })
    }
    :answer(is_match) => {
      round = @round else return false
      if @whose_turn() == who {
        @end_turn(is_match)
      } else {
        if is_match or not @later_holders().has(who) { return false }
        @round = ModelRound { ..round, will_pass: round.will_pass + [who] }
        @record.push(Readers { holders: true, buyer: round.buyer })
      }
    }
    :finalize => {
      round = @round else return false
      if not is_trustee or @whose_turn() is not none { return false }
      closing = @offers.get(round.buyer)?.bid.closing else never
      if not is_matched and closing < @hour / 24 { return false }
      @is_sold = true
      @record.push(Readers { holders: true, buyer: round.buyer })
      @tell(@line + @offers.keys(), "The sale is final")
    }
    :call_off => {
      round = @round else return false
      if not is_trustee { return false }
      @end_round(@line + [round.buyer], "The round was called off")
    }
    :set_on_market(is_on) => {
      if not is_trustee or has_round { return false }
      if is_on != @is_on_market { @record.push(Readers { holders: true, buyer: none }) }
      @is_on_market = is_on
    }
    :name_holders(line) => {
      if not is_trustee or line.has(who) or (has_round and line != @line) { return false }
      if line != @line { @record.push(Readers { holders: true, buyer: none }) }
      @tell(line.filter(it => not @line.has(it)), "You have first refusal")
      @tell(@line.filter(it => not line.has(it)), "You no longer have first refusal")
      @losses.retain(it => not line[..min(it.place + 1, line.size)].has(it.who))
      for place, holder in copy @line {
        if line[..min(place + 1, line.size)].has(holder) { continue }
        if holder is :edith and not @was_edith_served { continue }
        @losses.push(Loss { who: holder, place, hour: @hour })
        if line.has(holder) { @tell([holder], "You have a later place") }
      }

      @line = line
    }
    :describe(acres) => {
      if not is_trustee or (has_round and acres != @acres) { return false }
      if replace(edit @acres, acres) == acres { return true }
      open_buyers = members.filter(it => @has_open_offer(it))
      @record.push(Readers { holders: true, buyer: none, open_buyers })
      @tell(open_buyers, "The listing has changed")
    }
    :enter(_, _) | :confirm | :strike_out =>
      return is_trustee and @whose_turn() == :edith and @act_on_paper(who, action)
  }

  true
}

fn Model.act_on_paper(edit self, who: Who, action: Action) -> Bool {
  var round = @round else never
  if action is :enter(paper, has_right_reference) {
    is_due = if paper is :matching | :passing {
      round.is_told and has_right_reference
    } else {
      not round.is_told
    }

    if not is_due or round.entry is not none { return false }
    round.entry = (who, paper)
    @drop_reminders()
    @record.push(Readers { holders: false, buyer: none })
    @tell(@trustees().filter(it => it != who), "An entry needs confirming")
    @round = round
    return true
  }

  (author, paper) = round.entry.take() else return false
  if action is :strike_out {
    if round.is_told {
      round.hours_allowed = max(round.hours_allowed, round.hours_used + 72)
    }

    @record.push(Readers { holders: false, buyer: none })
    @round = round
    return true
  }

  if author == who { return false }
  match paper {
    :matching | :passing => @end_turn(paper is :matching)
    :handed_over | :posted => {
      hours_allowed = 24 * (turn_days + if paper is :posted { 3 } else { 0 })
      @round = ModelRound { ..round, is_told: true, hours_used: 0, hours_allowed }
      @was_edith_served = true
      @record.push(Readers { holders: true, buyer: round.buyer })
    }
  }

  true
}

pub fn Model.trustees(self) -> List<Who> { members.filter(it => @is_trustee(it)) }

pub fn Model.pass_an_hour(edit self) {
  @hour += 1
  holder = @whose_turn() else return
  earlier = @round else return
  round = ModelRound { ..earlier, hours_used: earlier.hours_used + 1 }
  @round = round
  if not round.is_told or round.entry is not none { return }
  if round.hours_used == max(round.hours_allowed / 2, round.hours_allowed - 48) {
    @tell([holder], "Your turn ends soon")
    if holder is :edith { @tell(@trustees(), "A turn on paper ends soon") }
  }

  if round.hours_used == round.hours_allowed {
    @tell([holder], "Your turn has run out")
    @end_turn(false)
  }
}

pub fn Model.mend_relay(edit self) {
  @is_relay_down = false
  if @whose_turn() is none | some(:edith) { return }
  var round = @round else return
  if @hours_left() is none {
    round.hours_used = 0
    @record.push(Readers { holders: true, buyer: round.buyer })
  }

  round.is_told = true
  @round = round
}

pub fn Model.hours_left(self) -> Int? {
  round = try @round
  if @whose_turn() == :edith and (not round.is_told or round.entry is not none) { return none }
  if round.is_told or round.hours_used <= 1 { round.hours_allowed - round.hours_used } else { none }
}

fn Model.has_open_offer(self, who: Who) -> Bool { @offers.get(who)?.is_open == true }

pub fn Model.earliest_closing(self) -> Int {
  @hour / 24 + turn_days * @line.size + (if @line.has(:edith) { 3 } else { 0 }) + 1
}

fn Model.has_room(self, bid: Bid) -> Bool { bid.closing >= @earliest_closing() }

fn Model.close_offer(edit self, who: Who) {
  if edit @offers.get(who) is some(offer) { offer.is_open = false }
}

fn Model.end_turn(edit self, is_matched: Bool) {
  earlier = @round else never
  next = if is_matched { @whose_turn() } else { @later_holders().first() }
  turn = if next is some(holder) { @line.find(holder) else never } else { @line.size }
  for _ in earlier.turn + 1..turn {
    @record.push(Readers { holders: true, buyer: earlier.buyer })
  }

  @set_round(ModelRound { buyer: earlier.buyer, turn, is_matched, will_pass: earlier.will_pass })
}

// A reminder that's held up never goes once its turn is over, or has lost that deadline.
fn Model.drop_reminders(edit self) {
  if @is_relay_down { @mail.retain(it => not it.1.ends_with("ends soon")) }
}

fn Model.set_round(edit self, round: ModelRound) {
  @drop_reminders()
  @round = ModelRound { ..round, is_told: not @is_relay_down and @line.get(round.turn) != :edith }
  @record.push(Readers { holders: true, buyer: round.buyer })
  deciders = Who.all.filter(it => @is_trustee(it) or it == round.buyer)
  if round.is_matched {
    @tell(deciders + [@line[round.turn]], "A holder has matched the offer")
  } else if @whose_turn() == :edith {
    @tell(@trustees(), "A notice has to be served on paper")
  } else if @whose_turn() is some(holder) {
    @tell([holder], "It's your turn")
  } else {
    @tell(deciders, "The outside offer may proceed")
  }
}

fn Model.end_round(edit self, to: [Who], subject: Str) {
  @record.push(Readers { holders: true, buyer: @round?.buyer })
  @round = none
  @drop_reminders()
  @tell(to, subject)
}

fn Model.tell_trustees(edit self, buyer: Who, subject: Str) {
  @record.push(Readers { holders: false, buyer })
  @tell(@trustees(), subject)
}

fn Model.tell(edit self, to: [Who], subject: Str) {
  for who in members {
    if to.has(who) { @mail.push((who, subject)) }
  }
}
