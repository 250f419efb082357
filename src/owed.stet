// What an item earns and is owed, in words for claims to use. None of this runs, and it's kept
// apart from the code in books.stet, which is proved against it.
import ./due { Visits, challenge_points, points_of_receipt }
import ./payments { Correction, Item, Payments }
import ./program { Program }
import ./records { History }
import ./values { Code }
import ./visits { Visit, are_visits_of }

pub spec fn item_points(program: Program, history: History, visits: [Visit], item: Item) -> Int {
  match item {
    :receipt(id) => points_of_receipt(program, visits, id)
    :challenge(id) => {
      challenge = program.challenges.get(id) else return 0
      challenge_points(history, visits, id, challenge)
    }
  }
}

// Whether these are the item's points for a member who never bought what this one has returned.
pub spec fn earns(program: Program, history: History, item: Item, points: Int) -> Bool {
  any visits: Visits {
    are_visits_of(program, history, history.returns.values(), visits.all)
      and points == item_points(program, history, visits.all, item)
  }
}

pub spec fn names(receipt: Code?, challenge: Code?, item: Item) -> Bool {
  match item {
    :receipt(id) => receipt == id and challenge is none
    :challenge(id) => challenge == id and receipt is none
  }
}

pub spec fn credited_for(paid: Payments, item: Item) -> Int {
  paid.credits.entry_list().sum(entry => {
    if names(entry.value.receipt, entry.value.challenge, item) { entry.value.points } else { 0 }
  })
}

// The total of the item's corrections that are goodwill, or of those that aren't.
pub spec fn corrected_for(paid: Payments, item: Item, goodwill: Bool) -> Int {
  paid.corrections.entry_list().sum(entry => {
    sent = entry.value.record
    if names(sent.receipt, sent.challenge, item) and sent.goodwill == goodwill {
      sent.points
    } else {
      0
    }
  })
}

// All that has been paid for the item, by any means.
pub spec fn paid_for(paid: Payments, item: Item) -> Int {
  credited_for(paid, item)
    + corrected_for(paid, item, goodwill: false)
    + corrected_for(paid, item, goodwill: true)
}

pub spec fn owed_for(paid: Payments, item: Item, earned: Int) -> Int {
  if earned > 0 { return earned - paid_for(paid, item) }

  unpaid = earned - credited_for(paid, item) - corrected_for(paid, item, goodwill: false)
  if unpaid <= 0 {
    unpaid
  } else {
    unpaid - min(unpaid, corrected_for(paid, item, goodwill: true))
  }
}

pub spec fn is_settled(program: Program, history: History, paid: Payments, item: Item) -> Bool {
  any earned: Int {
    earns(program, history, item, earned) and owed_for(paid, item, earned) == 0
  }
}

// Items, each with the points that it earns. The list may be of any size, for `any` to range over.
pub spec data Earnings { all: [(Item, Int)] }

// Whether these have each item that isn't settled, and none twice.
pub spec fn Earnings.are_complete(
  self,
  program: Program,
  history: History,
  paid: Payments,
) -> Bool {
  @all.all_distinct(earning => earning.0)
    and (every earning in @all { earns(program, history, earning.0, earning.1) })
    and every item: Item {
      @all.any(earning => earning.0 == item) or is_settled(program, history, paid, item)
    }
}

// Whether this is the total of what every item is owed, where an overpayment counts against it.
pub spec fn is_owed_in_all(program: Program, history: History, paid: Payments, total: Int) -> Bool {
  any earnings: Earnings {
    earnings.are_complete(program, history, paid)
      and total == earnings.all.sum(earning => owed_for(paid, earning.0, earning.1))
  }
}

// Whether a member who has this correction as well is paid no more than the item earns, or for
// goodwill its bonus, and loses nothing that they earned, nor goodwill for a near miss.
pub spec fn is_fair(
  program: Program,
  paid: Payments,
  sent: Correction,
  item: Item,
  earned: Int,
) -> Bool {
  without_goodwill =
    credited_for(paid, item) + corrected_for(paid, item, goodwill: false) + sent.points
  in_all = without_goodwill + corrected_for(paid, item, goodwill: true)

  if sent.points < 0 {
    return in_all >= earned and (earned > 0 or without_goodwill >= earned)
  }

  if not sent.goodwill { return in_all <= earned }
  item is :challenge(id) and program.challenges.get(id) is some(offer) and in_all <= offer.bonus
}

// Whether paying this many points more for the item leaves the member's total `owed` at 0 or more,
// and the item's `corrected` within what it earns, whatever was credited.
pub spec fn is_safe_to_pay(
  program: Program,
  history: History,
  paid: Payments,
  item: Item,
  points: Int,
) -> Bool {
  corrected = corrected_for(paid, item, goodwill: false) + points
  (any total: Int {
    is_owed_in_all(program, history, paid, total) and total - points >= 0
  })
    and any earned: Int {
      earns(program, history, item, earned) and corrected <= earned
    }
}
