// Splits a connection's time evenly between its requests and its searches, while both want it.
// Whichever has had less goes next. Neither saves up time that it had no use for.
// pacer.stet says how this fits with the other ways that time is shared.

// A shorter gap may be just a client that waits for each reply before it sends the next request.
const quiet_spell = 100ms

// What some work took. `elapsed` includes a wait that it caused.
pub data Cost { on_core: Duration, elapsed: Duration }

// Requests may get ahead by neither measure. Time on the core leaves out saving, and elapsed time
// would let quick requests have the core for as long as the searches had only waited for it.
pub type Split {
  core_lead: Duration = 0s,  // How much more the requests have had than the searches.
  elapsed_lead: Duration = 0s,
  did_request_go_last: Bool = false,
  quiet_for: Duration = 0s,  // How long the searches have worked with no request waiting.
}

pub fn Split.new() -> Split { Split {} }

pub fn Split.is_request_next(self) -> Bool {
  lead = max(@core_lead, @elapsed_lead)
  lead < 0s or (lead == 0s and not @did_request_go_last)
}

pub fn Split.count_request(edit self, cost: Cost) {
  @core_lead += cost.on_core
  @elapsed_lead += cost.elapsed
  @did_request_go_last = true
  @quiet_for = 0s
}

pub fn Split.count_round(edit self, cost: Cost, is_request_waiting: Bool) {
  if not is_request_waiting { @quiet_for += cost.elapsed }
  if @quiet_for >= quiet_spell { self = Split() }

  @core_lead = lead_after_round(@core_lead, cost.on_core)
  @elapsed_lead = lead_after_round(@elapsed_lead, cost.elapsed)
  @did_request_go_last = false
}

// The requests are never owed more than one round took.
fn lead_after_round(lead: Duration, round: Duration) -> Duration {
  min(lead, max(lead, 0s) - round)
}
