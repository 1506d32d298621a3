// A plain version of one house, written from SPEC.md and NOTES.md. It calls none of the app's code.

pub table Who | label: Str {
  ann         | "Ann"
  bo          | "Bo"
  cy          | "Cy"
}

// With so few nights, stays, absences and bills often overlap. These are days of February.
pub table Span | first: Int | last: Int {
  whole        | 1          | 6
  early        | 1          | 3
  middle       | 3          | 4
  late         | 4          | 6
  most         | 2          | 5
  one_night    | 6          | 6
}

fn Span.has(self, night: Int) -> Bool { @first <= night <= @last }
pub fn Span.nights(self) -> List<Int> { List.filled_by(@last - @first + 1, i => @first + i) }

pub data Charges { span: Span, fixed: u8, usage: u8 } where fixed > 0 or usage > 0

// A share for a waiting place becomes theirs if they take it, and nobody's if it's removed first.
pub type Holder = them | waiting | nobody(Int)

pub data Person { who: Who, holder: Holder = :them }

pub data PlainShare {
  who: Who,
  holder: Holder,
  is_waiting: Bool,
  lived: Int,
  slept: Int,
  cents: Int = 0,
}

pub fn PlainShare.belongs_to(self, who: Who) -> Bool { @who == who and @holder == :them }

pub data PlainBill {
  id: Text,
  charges: Charges,
  payer: Who?,
  closed_payer: Who? = none,
  kept: List<PlainShare> = [],
  paid: Set<Who> = Set(),
}

// A settlement has the names of the lines that it covered. A mark has its line's name as its id.
pub data PlainTransfer {
  id: Text,
  sender: Person,
  receiver: Person,
  cents: Int,
  covered: List<Text>?,
  recorder: Who,
  reverser: Who? = none,
  is_mark: Bool = false,
}

// The stays are in the order that people were added. Someone who has been removed has none.
pub data PlainHouse {
  organizer: Who = :ann,
  stays: Map<Who, Span> = Map.of(Who.all, who => (who, Span.whole)),
  waiting: Set<Who> = Set(),
  away: Map<(Who, Int), Bool> = Map(),
  guests: Map<(Who, Int), Int> = Map(),
  bills: List<PlainBill> = [],
  transfers: List<PlainTransfer> = [],
  settled: Set<Text> = Set(),

  // Whose each person's latest place is.
  holders: Map<Who, Holder> = Map.of(Who.all, who => (who, Holder.them)),
  steps: Int = 0,
}

pub fn PlainHouse.has_joined(self, who: Who) -> Bool { @stays.has(who) and not @waiting.has(who) }

pub fn PlainHouse.lives(self, who: Who, night: Int) -> Bool { @stays.get(who)?.has(night) == true }

pub fn PlainHouse.sleepers(self, who: Who, night: Int) -> Int {
  if @waiting.has(who) { return 1 }
  (@guests.get((who, night)) else 0) + if @away.get((who, night)) == true { 0 } else { 1 }
}

pub fn PlainHouse.shares(self, bill: PlainBill) -> List<PlainShare> {
  if bill.closed_payer is not none { return bill.kept }
  var shares = List<PlainShare>()
  for who in @stays.keys() {
    lived = bill.charges.span.nights().filter(night => @lives(who, night))
    if lived.is_empty() { continue }
    is_waiting = @waiting.has(who)
    holder: Holder = if is_waiting { :waiting } else { :them }
    shares.push(PlainShare {
      who,
      holder,
      is_waiting,
      lived: lived.size,
      slept: lived.sum(it => @sleepers(who, it)),
    })
  }

  (fixed, usage) = (Int(bill.charges.fixed), Int(bill.charges.usage))
  if shares.any(share => share.slept > 0) {
    deal(edit shares, fixed, share => share.lived)
    deal(edit shares, usage, share => share.slept)
  } else if not shares.is_empty() {
    deal(edit shares, fixed + usage, _ => 1)
  }

  shares
}

// Gives each cent in turn to whoever is furthest short of their exact part.
fn deal(edit shares: [PlainShare], cents: Int, weight: fn(PlainShare) -> Int) {
  whole = shares.sum(weight)
  var short = shares.map(share => cents * weight(share))
  for _ in 0..cents {
    next = short.find(short.max() else never) else never
    shares[next].cents += 1
    short[next] -= whole
  }
}

pub fn PlainHouse.bills_seen_by(self, who: Who) -> List<PlainBill> {
  @bills.filter(
    bill => who == @organizer
      or bill.closed_payer == who
      or bill.payer == who
      or @shares(bill).any(it => it.belongs_to(who))
  )
}

// `daily` has the earlier bill's cost a day, and then the later one's.
pub data PlainComparison { id: Text, total: Int, daily: (Int, Int), percent: Int, warns: Bool }

fn Charges.total(self) -> Int { Int(@fixed) + @usage }

// In sixtieths of a cent, which is exact for up to six nights.
fn Charges.daily(self) -> Int { @total() * 60 / @span.nights().size }

fn rounded(amount: Int, unit: Int) -> Int {
  amount / unit + if amount % unit * 2 >= unit { 1 } else { 0 }
}

pub fn PlainHouse.comparison(self, who: Who, later: Charges) -> PlainComparison? {
  seen = @bills_seen_by(who)
  for night in reverse 1..later.span.first {
    earlier = seen.last_where(it => it.charges.span.first == night) else continue
    (was, now) = (earlier.charges.daily(), later.daily())
    return PlainComparison {
      id: earlier.id,
      total: earlier.charges.total(),
      daily: (rounded(was, 60), rounded(now, 60)),
      percent: if now >= was {
        rounded((now - was) * 100, was)
      } else {
        -rounded((was - now) * 100, was)
      },
      warns: max(was, now) / min(was, now) >= 2,
    }
  }

  none
}

// Someone who has been removed keeps the house for as long as they have a bill or any history in
// it.
pub fn PlainHouse.is_listed_for(self, who: Who) -> Bool {
  @has_joined(who) or not @bills_seen_by(who).is_empty() or not @history_of(who).is_empty()
}

pub fn PlainBill.is_due(self, debtor: Who) -> Bool {
  @closed_payer != debtor and @kept.any(share => share.who == debtor and share.cents > 0)
}

pub fn PlainHouse.history_of(self, who: Who) -> List<PlainTransfer> {
  @transfers.filter(it => it.sender == Person { who } or it.receiver == Person { who }).reversed()
}

// `cents` is what it adds to what the other person owes.
pub data PlainLine { name: Text, cents: Int }

pub fn PlainHouse.cards_of(self, who: Who) -> Map<Person, List<PlainLine>> {
  var debts = List<(Text, Person, Person, Int)>()
  for bill in @bills {
    payer = bill.closed_payer else continue
    for share in bill.kept {
      if not bill.is_due(share.who) or bill.paid.has(share.who) { continue }
      debtor = Person { who: share.who, holder: share.holder }
      debts.push(("{bill.id} {share.who.label}", debtor, Person { who: payer }, share.cents))
    }
  }

  for it in @transfers {
    if not it.is_mark and it.covered is none and it.reverser is none {
      debts.push((it.id, it.receiver, it.sender, it.cents))
    }
  }

  var cards = Map<Person, List<PlainLine>>()
  for (name, debtor, creditor, cents) in debts {
    if @settled.has(name) { continue }
    if creditor == Person { who } {
      cards.get_or_insert(debtor, []).push(PlainLine { name, cents })
    }

    if debtor == Person { who } {
      cards.get_or_insert(creditor, []).push(PlainLine { name, cents: -cents })
    }
  }

  cards
}

// Everyone who has been removed, but is on this person's cards or has had a payment or a settlement
// with them.
pub fn PlainHouse.removed_partners(self, who: Who) -> List<Person> {
  past = @history_of(who).filter(it => not it.is_mark).flat_map(it => [it.sender, it.receiver])
  Set.of(past + @cards_of(who).keys())
    .keys()
    .filter(it => it.holder is :nobody(_) or (it.holder == :them and not @has_joined(it.who)))
}

pub type Cents = Int where 1 <= it <= 200

pub type Guests = Int where 0 <= it <= 2

pub type Action =
  | set_away(Span, Bool)
  | set_guests(Span, Guests)
  | set_stay(Who, Span)
  | remove(Who)
  | invite_back(Who, Span)
  | add_back(Who, Span)
  | take_link(Who)
  | hand_over(Who)
  | add(Charges, Who?)
  | correct(Charges, Who?)
  | delete
  | close
  | set_paid(Who, Bool)
  | pay(Who, Cents)
  | receive(Who, Cents)
  | cancel
  | settle(Who)
  | undo

fn PlainHouse.after_waiting(self, who: Who, holder: Holder) -> PlainHouse {
  var next = copy self
  next.waiting.swap_remove(who)
  for edit bill in next.bills {
    for edit share in bill.kept {
      if share.who == who and share.holder == :waiting { share.holder = holder }
    }
  }

  was = Person { who, holder: :waiting }
  for edit it in next.transfers {
    if it.sender == was { it.sender.holder = holder }
    if it.receiver == was { it.receiver.holder = holder }
  }

  if @waiting.has(who) { next.holders[who] = holder }
  next
}

fn PlainHouse.after_recording(
  self,
  actor: Who,
  other_who: Who,
  action: Action,
  id: Str,
) -> PlainHouse? {
  (me, other) = (Person { who: actor }, Person { who: other_who, holder: @holders[other_who] })
  card = @cards_of(actor).get(other) else []
  are_housemates = @has_joined(actor) and @stays.has(other_who) and other != me
  have_dealt = @has_joined(actor)
    and other != me
    and @history_of(actor)
      .any(it => not it.is_mark and (it.sender == other or it.receiver == other))
  if card.is_empty() and (action is :settle(_) or not (are_housemates or have_dealt)) {
    return none
  }

  if not @has_joined(actor) and action is not :receive(_, _) { return none }
  received = match action {
    :pay(_, cents) => -cents
    :receive(_, cents) => Int(cents)
    else => card.sum(line => line.cents)
  }

  covered = if action is :settle(_) { some(card.map(line => line.name)) } else { none }
  (sender, receiver) = if received > 0 { (other, me) } else { (me, other) }
  var next = copy self
  for name in covered else [] { next.settled.add(name) }
  next.transfers.push(PlainTransfer {
    id,
    sender,
    receiver,
    cents: received.abs(),
    covered,
    recorder: actor,
  })

  next
}

fn PlainHouse.after_reversing(self, actor: Who, action: Action, id: Str) -> PlainHouse? {
  it = try @history_of(actor)
    .first_where(it => it.id == id and (it.covered is none) == (action is :cancel))
  if action is :cancel
      and (@settled.has(id) or not (@has_joined(actor) or it.receiver == Person { who: actor })) {
    return none
  }

  var next = copy self
  if it.reverser is not none { return next }
  next.transfers[try @transfers.find(it)].reverser = actor
  for name in it.covered else [] { next.settled.swap_remove(name) }
  next
}

// The house after an action on the bill, payment or settlement with this id, or none if that has to
// be refused.
pub fn PlainHouse.after(self, actor: Who, action: Action, id: Str) -> PlainHouse? {
  if action is :pay(who, _) | :receive(who, _) | :settle(who) {
    return @after_recording(actor, who, action, id)
  }

  if action is :cancel | :undo { return @after_reversing(actor, action, id) }
  if action is :add(_, some(payer)) | :correct(_, some(payer)) and not @has_joined(payer) {
    return none
  }

  if action is :take_link(who) {
    return if @waiting.has(who) { @after_waiting(who, :them) } else { none }
  }

  is_personal = action is :set_away(_, _) | :set_guests(_, _) | :set_paid(_, _)
  if not (is_personal or actor == @organizer) { return none }
  if not @has_joined(actor) and action is not :set_paid(_, _) { return none }
  if action is :set_away(span, _) | :set_guests(span, _)
      and not span.nights().all(it => @lives(actor, it)) {
    return none
  }

  if action is :set_stay(who, _) | :remove(who) | :hand_over(who) and not @stays.has(who) {
    return none
  }

  open = @bills.find_where(bill => bill.id == id and bill.closed_payer is none)
  var next = PlainHouse { ..self, steps: @steps + 1 }
  match action {
    :set_away(span, is_away) => for night in span.nights() { next.away[(actor, night)] = is_away }
    :set_guests(span, count) => for night in span.nights() { next.guests[(actor, night)] = count }
    :set_stay(who, span) => next.stays[who] = span
    :remove(who) => if who == @organizer
        or @bills.any(it => it.closed_payer is none and it.payer == who) {
      return none
    } else {
      next = next.after_waiting(who, :nobody(@steps))
      next.stays.retain((it, _) => it != who)
    }
    :invite_back(who, span) => {
      if @stays.has(who) { return none }
      next.stays[who] = span
      next.holders[who] = :them
    }
    :add_back(who, span) => {
      if @stays.has(who) { return none }
      next.stays[who] = span
      next.waiting.add(who)
      next.holders[who] = :waiting
    }
    :take_link(_) | :pay(_, _) | :receive(_, _) | :cancel | :settle(_) | :undo => never
    :hand_over(who) => if @waiting.has(who) { return none } else { next.organizer = who }
    :add(charges, payer) => next.bills.push(PlainBill { id, charges, payer })
    :correct(charges, payer) => next.bills[try open] = PlainBill { id, charges, payer }
    :delete => _ = next.bills.remove(try open)
    :close => {
      bill = @bills[try open]
      next.bills[try open] = PlainBill {
        ..bill,
        closed_payer: bill.payer else actor,
        kept: @shares(bill),
      }
    }
    :set_paid(debtor, is_paid) => {
      edit bill = next.bills[try @bills.find_where(it => it.id == id)]
      may_say = bill.closed_payer == actor
        or (actor == debtor and @has_joined(actor) and bill.kept.any(it => it.belongs_to(actor)))
      if not bill.is_due(debtor) or not may_say { return none }
      name = "{id} {debtor.label}"
      if @settled.has(name) {
        return if is_paid { next } else { none }
      }

      if not is_paid {
        bill.paid.swap_remove(debtor)
        next.transfers.retain(it => it.id != name)
      } else if not bill.paid.has(debtor) {
        bill.paid.add(debtor)
        share = try bill.kept.first_where(it => it.who == debtor)
        next.transfers.push(PlainTransfer {
          id: name,
          sender: Person { who: debtor, holder: share.holder },
          receiver: Person { who: try bill.closed_payer },
          cents: share.cents,
          covered: none,
          recorder: actor,
          is_mark: true,
        })
      }
    }
  }

  if next.bills.any(bill => next.shares(bill).is_empty()) { none } else { next }
}
