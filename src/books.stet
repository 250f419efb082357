// What each of a member's items earns, beside what was paid for it.
import ./awards { Award }
import ./count { Count }
import ./payments { Correction, Credit, Item, Payments, corrected_by, goodwill_in }
import ./program { Program }
import ./records { History }
import ./values { Code }

// A negative `owed` is an overpayment.
pub data Tally { earned: Int, credited: Int, corrected: Int, goodwill: Int, owed: Int }

// An item that has no awards or no payments is left out of that map.
pub type Books {
  pub readonly balance: Int,
  awards: Map<Item, List<Award>>,
  credits: Map<Item, List<MapEntry<Code, Credit>>>,
  corrections: Map<Item, List<Correction>>,
}

// A bonus belongs to its challenge, whichever receipt won it.
fn item_of(award: Award) -> Item {
  if award.basis is :challenge(id, _, _) { :challenge(id) } else { :receipt(award.receipt) }
}

pub fn Books.of(program: Program, history: History, paid: Payments) -> Books {
  count = Count.of_kept_goods(program, history)
  Books {
    balance: count.points(),
    awards: count.earned.flat_map(earned => earned).group_by(item_of),
    credits: paid.credits.entry_list().group_by(credit => credit.value.item()),
    corrections: paid.corrections.map((_, row) => row.record).group_by(sent => sent.item()),
  }
}

// Receipts come first and then challenges, each in order of id.
pub fn Books.items(self) -> List<Item> {
  all = Set.of(@awards.keys() + @credits.keys() + @corrections.keys())
  all.keys().sorted_by(item => item.rank())
}

pub fn Books.awards_for(self, item: Item) -> List<Award> { @awards.get(item) else [] }

pub fn Books.credit_ids(self, item: Item) -> List<Code> {
  (@credits.get(item) else []).map(credit => credit.key).sorted()
}

pub fn Books.tally(self, item: Item) -> Tally {
  earned = @awards_for(item).sum(award => award.points)
  credited = (@credits.get(item) else []).sum(credit => Int(credit.value.points))
  corrections = @corrections.get(item) else []
  (corrected, goodwill) = (corrected_by(corrections), goodwill_in(corrections))

  // Goodwill is never owed back, but it does count toward a bonus that's won later.
  unpaid = earned - credited - corrected
  owed = if unpaid > 0 { max(unpaid - goodwill, 0) } else { unpaid }
  Tally { earned, credited, corrected, goodwill, owed }
}

// The most that a correction of this kind could pay for its item, or take back. It's none if that's
// goodwill for a challenge that isn't saved.
pub fn most_allowed(
  program: Program,
  history: History,
  paid: Payments,
  correction: Correction,
) -> Int? {
  tally = Books.of(program, history, paid).tally(correction.item())
  room = if correction.goodwill and correction.challenge is some(id) {
    (try program.challenges.get(id)).bonus - tally.credited - tally.corrected - tally.goodwill
  } else if correction.points > 0 {
    tally.owed
  } else {
    -tally.owed
  }

  max(room, 0)
}
