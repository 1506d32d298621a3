// A plain version of one house, written from SPEC.md and NOTES.md. It calls none of the app's code.

pub table Who | label: Str {
  ann         | "Ann"
  bo          | "Bo"
  cy          | "Cy"
}

// With so few nights, stays, absences and bills often overlap. These are days of February.
pub table Span | first: Int | last: Int {
  whole        | 1          | 6
  early        | 1          | 3
  middle       | 3          | 4
  late         | 4          | 6
  most         | 2          | 5
  one_night    | 6          | 6
}

fn Span.has(self, night: Int) -> Bool { @first <= night <= @last }
pub fn Span.nights(self) -> List<Int> { List.filled_by(@last - @first + 1, i => @first + i) }

pub data Charges { span: Span, fixed: u8, usage: u8 } where fixed > 0 or usage > 0

// A share for a waiting place becomes theirs if they take it, and nobody's if it's removed first.
pub type Holder = them | waiting | nobody

pub data PlainShare {
  who: Who,
  holder: Holder,
  is_marked: Bool,
  lived: Int,
  slept: Int,
  cents: Int = 0,
}

pub fn PlainShare.belongs_to(self, who: Who) -> Bool { @who == who and @holder == :them }

pub data PlainBill {
  id: Text,
  charges: Charges,
  payee: Who? = none,
  kept: List<PlainShare> = [],
  paid: Set<Who> = Set(),
}

// The stays are in the order that people were added. Someone who has been removed has none.
pub data PlainHouse {
  organizer: Who = :ann,
  stays: Map<Who, Span> = Map.of(Who.all, who => (who, Span.whole)),
  waiting: Set<Who> = Set(),
  away: Map<(Who, Int), Bool> = Map(),
  guests: Map<(Who, Int), Int> = Map(),
  bills: List<PlainBill> = [],
}

pub fn PlainHouse.has_joined(self, who: Who) -> Bool { @stays.has(who) and not @waiting.has(who) }

pub fn PlainHouse.lives(self, who: Who, night: Int) -> Bool { @stays.get(who)?.has(night) == true }

pub fn PlainHouse.sleepers(self, who: Who, night: Int) -> Int {
  if @waiting.has(who) { return 1 }
  (@guests.get((who, night)) else 0) + if @away.get((who, night)) == true { 0 } else { 1 }
}

pub fn PlainHouse.shares(self, bill: PlainBill) -> List<PlainShare> {
  if bill.payee is not none { return bill.kept }
  var shares = List<PlainShare>()
  for who in @stays.keys() {
    lived = bill.charges.span.nights().filter(night => @lives(who, night))
    if lived.is_empty() { continue }
    is_marked = @waiting.has(who)
    holder: Holder = if is_marked { :waiting } else { :them }
    shares.push(PlainShare {
      who,
      holder,
      is_marked,
      lived: lived.size,
      slept: lived.sum(it => @sleepers(who, it)),
    })
  }

  (fixed, usage) = (Int(bill.charges.fixed), Int(bill.charges.usage))
  if shares.any(share => share.slept > 0) {
    deal(edit shares, fixed, share => share.lived)
    deal(edit shares, usage, share => share.slept)
  } else if not shares.is_empty() {
    deal(edit shares, fixed + usage, _ => 1)
  }

  shares
}

// Gives each cent in turn to whoever is furthest short of their exact part.
fn deal(edit shares: [PlainShare], cents: Int, weight: fn(PlainShare) -> Int) {
  whole = shares.sum(weight)
  var short = shares.map(share => cents * weight(share))
  for _ in 0..cents {
    next = short.find(short.max() else never) else never
    shares[next].cents += 1
    short[next] -= whole
  }
}

pub fn PlainHouse.bills_seen_by(self, who: Who) -> List<PlainBill> {
  @bills.filter(
    bill => who == @organizer or bill.payee == who or @shares(bill).any(it => it.belongs_to(who))
  )
}

// Someone who has been removed keeps the house for as long as they have a bill to see in it.
pub fn PlainHouse.is_listed_for(self, who: Who) -> Bool {
  @has_joined(who) or not @bills_seen_by(who).is_empty()
}

pub fn PlainBill.is_due(self, debtor: Who) -> Bool {
  @payee != debtor and @kept.any(share => share.who == debtor and share.cents > 0)
}

pub type Guests = Int where 0 <= it <= 2

pub type Action =
  | set_away(Span, Bool)
  | set_guests(Span, Guests)
  | set_stay(Who, Span)
  | remove(Who)
  | invite_back(Who, Span)
  | add_back(Who, Span)
  | take_link(Who)
  | hand_over(Who)
  | add(Charges)
  | correct(Charges)
  | delete
  | close
  | set_paid(Who, Bool)

fn PlainHouse.after_waiting(self, who: Who, holder: Holder) -> PlainHouse {
  var next = copy self
  next.waiting.swap_remove(who)
  for edit bill in next.bills {
    for edit share in bill.kept {
      if share.who == who and share.holder == :waiting { share.holder = holder }
    }
  }

  next
}

// The house after an action on the bill with this id, or none if that has to be refused.
pub fn PlainHouse.after(self, actor: Who, action: Action, bill_id: Str) -> PlainHouse? {
  if action is :take_link(who) {
    return if @waiting.has(who) { @after_waiting(who, :them) } else { none }
  }

  is_personal = action is :set_away(_, _) | :set_guests(_, _) | :set_paid(_, _)
  if not (is_personal or actor == @organizer) { return none }
  if not @has_joined(actor) and action is not :set_paid(_, _) { return none }
  if action is :set_away(span, _) | :set_guests(span, _)
      and not span.nights().all(it => @lives(actor, it)) {
    return none
  }

  if action is :set_stay(who, _) | :remove(who) | :hand_over(who) and not @stays.has(who) {
    return none
  }

  open = @bills.find_where(bill => bill.id == bill_id and bill.payee is none)
  var next = copy self
  match action {
    :set_away(span, is_away) => for night in span.nights() { next.away[(actor, night)] = is_away }
    :set_guests(span, count) => for night in span.nights() { next.guests[(actor, night)] = count }
    :set_stay(who, span) => next.stays[who] = span
    :remove(who) => if who == @organizer {
      return none
    } else {
      next = @after_waiting(who, :nobody)
      next.stays.retain((it, _) => it != who)
    }
    :invite_back(who, span) => if @stays.has(who) { return none } else { next.stays[who] = span }
    :add_back(who, span) => {
      if @stays.has(who) { return none }
      next.stays[who] = span
      next.waiting.add(who)
    }
    :take_link(_) => never
    :hand_over(who) => if @waiting.has(who) { return none } else { next.organizer = who }
    :add(charges) => next.bills.push(PlainBill { id: bill_id, charges })
    :correct(charges) => next.bills[try open].charges = charges
    :delete => _ = next.bills.remove(try open)
    :close => {
      bill = @bills[try open]
      next.bills[try open] = PlainBill { ..bill, payee: actor, kept: @shares(bill) }
    }
    :set_paid(debtor, is_paid) => {
      edit bill = next.bills[try @bills.find_where(it => it.id == bill_id)]
      may_say = bill.payee == actor
        or (actor == debtor and @has_joined(actor) and bill.kept.any(it => it.belongs_to(actor)))
      if not bill.is_due(debtor) or not may_say { return none }
      _ = if is_paid { bill.paid.add(debtor) } else { bill.paid.swap_remove(debtor) }
    }
  }

  if next.bills.any(bill => next.shares(bill).is_empty()) { none } else { next }
}
