// The rule writer's own drafts, which tests on several subjects use.

pub const v1 = """
  fact children: group
  fact income: number
  fact age of children: number
  rule nothing: credit of children = 0
  rule young: credit of children = 2_000 when age < 17 overrides nothing
  rule added: credits = sum(children, credit)
  rule due: tax = max(0, 20% * income - credits)
  """

// A revision adds this to `v1`.
pub const care = """
  fact disabled of children: boolean
  rule care: credit of children = 3_000 when disabled overrides young
  """

pub const family = """
  fact children: group
  fact income: number
  fact age of children: number
  fact disabled of children: boolean
  fact fostered of children: boolean
  rule nothing: credit of children = 0
  rule young: credit of children = 2_000 when age < 17 overrides nothing
  rule care: credit of children = 3_000 when disabled overrides young
  rule foster: credit of children = 2_500 when fostered overrides young
  rule added: credits = sum(children, credit)
  rule due: tax = max(0, 20% * income - credits)
  rule baby: has_baby = any(children, age < 1)
  rule school: all_minors = all(children, age < 18)
  rule heads: minors = count(children, age < 18)
  rule split: share of children = income / minors
  rule back: shared = sum(children, share)
  """

pub const head_count = "fact kids: group fact jobs: group rule r: x = sum(kids, 1) + sum(jobs, 10)"
