// Words what came of a search, for standard error.
import ./designer { Rejected }
import ./options { Options }

pub fn found(command: Str, rejected: Rejected) -> Text {
  earlier = if rejected.total() == 0 { "" } else { " (before it, {describe(rejected)})" }
  "{command}: cut {(rejected.total() + 1).with_commas()} fits in just one way{earlier}"
}

pub fn gave_up(options: Options, rejected: Rejected) -> Text {
  "{outcome(rejected)}. {advice(options, rejected)}"
}

fn outcome(rejected: Rejected) -> Text {
  if rejected.total() == 0 { return "ran out of time before the first cut was checked" }
  "found no puzzle in {rejected.total().with_noun("cut", "cuts")} ({describe(rejected)})"
}

fn advice(options: Options, rejected: Rejected) -> Text {
  tipping = if rejected.would_tip > 0 { "--allow-tipping, " } else { "" }
  last = if options.last is none { "" } else { "another --last, " }
  limit = if rejected.total() == options.max_cuts { "--max-cuts" } else { "--time-limit" }
  "Try {tipping}{last}another number of pieces, or a higher {limit}"
}

fn describe(rejected: Rejected) -> Text {
  reasons = [
    (rejected.dead_ends, "couldn't be carved into different irregular pieces of about one size"),
    (rejected.no_order, "couldn't be slid together"),
    (rejected.several_ways, "fit in several ways"),
    (rejected.would_tip, "would tip when finished"),
  ]

  reasons
    .filter(reason => reason.0 > 0)
    .map(((count, why)) => "{count.with_commas()} {why}")
    .join(", ")
}
