// Short ways to say what a monitor answers.

import flowbalance { Balances, Cause, Finding, Monitor }

// Each pool's zones, imbalance and intervals, and then each gap.
pub fn summary(monitor: Monitor) -> Text {
  Balances { pools, gaps, .. } = monitor.balances()
  balanced =
    pools.map(pool => "{pool.zones.join("+")} {pool.balance.imbalance()} in {pool.intervals}")
  (balanced + gaps.map(gap => "{gap.zone} gap of {gap.intervals}")).join(", ")
}

// Each finding's intervals and explanations.
pub fn findings(monitor: Monitor) -> List<Text> {
  monitor.diagnose().findings.map(finding => {
    "{finding.intervals}: {finding.ranking.join([]).map(each => "{each}").join("; ")}"
  })
}

pub fn only_finding(monitor: Monitor) -> Finding {
  [finding] = monitor.diagnose().findings else panic("there's one finding")
  finding
}

// The causes in each group of a ranking.
pub fn groups(finding: Finding) -> List<List<Cause>> {
  finding.ranking.map(group => group.map(explanation => explanation.cause))
}

// The causes in each finding.
pub fn causes(monitor: Monitor) -> List<List<Cause>> {
  monitor.diagnose().findings.map(finding => groups(finding).join([]))
}

// The size of each finding's first explanation.
pub fn sizes(monitor: Monitor) -> List<Text> {
  monitor.diagnose().findings.map(finding => "{finding.ranking[0][0].size}")
}

pub fn size_of(finding: Finding, cause: Cause) -> Text {
  listed = finding.ranking.join([]).first_where(each => each.cause == cause)
    else panic("the cause is listed")
  "{listed.size}"
}

pub fn is_of_exactly(finding: Finding, size: Int) -> Bool {
  finding.ranking.join([]).all(each => "{each.size}" == "exactly {size}")
}
