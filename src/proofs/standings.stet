part of standings

// Each week that has a visit which qualifies has one that was counted.
proof fn counted_weeks(
  attempt: Attempt,
  challenge: Challenge,
  activated_at: Instant?,
  visits: [Visit],
) {
  require attempt.is_of(challenge, activated_at, visits) and attempt.won_by is none
  require challenge.goal is :weeks_running(_)
  claim every week in weeks_of(qualifying(challenge, activated_at, visits)) {
    any position in attempt.counted {
      position < visits.size and week_of(visits[position].day) == week
    }
  } by {
    if visits.find_where(
      visit => goals.qualifies(challenge, activated_at, visit) and week_of(visit.day) == week
    ) is some(first) {
      prove goals.advances(challenge, activated_at, visits, first)
    }
  }
}
