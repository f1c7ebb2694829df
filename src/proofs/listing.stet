// Why the report's loop numbers and counts each line once.
part of report

proof fn counts_add_up(all: [Outcome]) {
  claim rules.good_count(all) + rules.mistyped_count(all) + rules.malformed_count(all) == all.size
}

proof fn next_failure(findings: Findings, index: Int, at: Int) {
  require 0 <= index < findings.failures.size, at == checker.quoted_size(findings.failures[..index])

  spec failure = findings.failures[index]
  spec end = at + failure.quoted_size
  claim 0 <= at
    and end <= findings.quoted.size
    and end == checker.quoted_size(findings.failures[..index + 1])
  claim checker.unpacked(findings.failures[..index + 1], findings.quoted[..end])
    == checker.unpacked(findings.failures[..index], findings.quoted[..at])
      + goods(failure.good_before)
      + [Outcome { problem: wording.problem_for(failure.reason), quoted: findings.quoted[at..end] }]
}

proof fn goods_are_not_entered(skipped: Int, done: [Outcome], count: Int) {
  require count >= 0
  decreases count

  spec all = done + goods(count)
  claim rules.entries(skipped, all) == rules.entries(skipped, done)
  claim rules.good_count(all) == rules.good_count(done) + count
  claim rules.mistyped_count(all) == rules.mistyped_count(done)
  claim rules.malformed_count(all) == rules.malformed_count(done)

  if count > 0 {
    goods_are_not_entered(skipped, done, count - 1)
    prove all[..all.size - 1] == done + goods(count - 1)
  }
}

proof fn failure_is_entered(skipped: Int, done: [Outcome], good: Int, found: Outcome) {
  require good >= 0, found.problem is not none

  spec all = done + goods(good) + [found]
  spec is_mistyped = found.problem is some(:wrong_check_digits)
  claim rules.entries(skipped, all)
    == rules.entries(skipped, done) + rules.entry(skipped + done.size + good + 1, found)
  claim rules.mistyped_count(all) == rules.mistyped_count(done) + Int(is_mistyped)
  claim rules.malformed_count(all) == rules.malformed_count(done) + Int(not is_mistyped)

  goods_are_not_entered(skipped, done, good)
}
