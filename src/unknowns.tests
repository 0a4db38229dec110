// Runs a household that has unknown facts beside others in which those are filled in. This doesn't
// use the model, so it would catch a mistake that the model and the server share.
import random
import ./households { Facts, any_facts, partial_facts, run_together }
import ./samples
import ./tool { Tool }

test "an amount that's given despite an unknown fact doesn't depend on that fact" (seed: u64) {
  var rng = random.new(seed)
  known = partial_facts(edit rng, 4)
  var versions: List<Facts> = [known]
  for _ in 0..6 {
    var facts = any_facts(edit rng)
    for name, value in known.values { facts.values[name] = value }
    for name, members in known.groups { facts.groups[name] = members }

    versions.push(facts)
  }

  var tool = Tool(samples.any_draft(edit rng, has_groups: each(false, true)).text)
  outcomes = run_together(edit rng, edit tool, versions).map(household => household.reply.outcome())
  if not is_value(outcomes[0]) { return }
  for outcome in outcomes { expect not is_value(outcome) or outcome == outcomes[0] }
}

fn is_value(outcome: Str) -> Bool { outcome.starts_with(`{"kind":"value"`) }
