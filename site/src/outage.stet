// Whether the screen may have fallen behind the server. Stet's own notices of that aren't printed,
// and the paper may be cut from long afterward.
import notices
import ../../src/account
import ../../src/parts
import ../../src/people
import ../../src/setups
import ../../src/starts
import ../../src/strips

pub live is_stale = @is_saving or @was_cut_off

// A save holds up every query until it's answered, so it keeps the page from noticing an outage.
// Its own notice takes four seconds to come. Stet has no list of all the calls that are pending, so
// this names each mutation, and src/outages.tests fails if one is missing. It leaves out signing
// in, joining and resetting a password, since no screen shows figures while it makes those.
live is_saving = [
  Server.account.change_password.pending.size,
  Server.account.rename.pending.size,
  Server.parts.remove.pending.size,
  Server.parts.save.pending.size,
  Server.people.invite.pending.size,
  Server.people.set_disabled.pending.size,
  Server.people.set_role.pending.size,
  Server.people.withdraw.pending.size,
  Server.setups.add.pending.size,
  Server.setups.set_retired.pending.size,
  Server.setups.update.pending.size,
  Server.starts.add.pending.size,
  Server.strips.report.pending.size,
  Server.strips.rule_on.pending.size,
].any(count => count > 0)

live is_waiting = notices.all.any(it => it.kind is :waiting | :out_of_date | :saved_but_out_of_date)

// These notices stay after the outage is over.
live failures = notices.all.filter(it => it.kind is :unreachable | :uncertain).map(it => it.id)

var was_cut_off = false

// A notice also goes if it's dismissed, so only an answer shows that the outage is over.
task follow_outage {
  restart on @is_waiting, @failures

  if @is_waiting or not @failures.is_empty() { @was_cut_off = true }
  if @is_waiting or not @was_cut_off { return }
  await next_answer()

  // A refresh can't be awaited, so this waits for an answer that's asked for after it.
  Server.refresh()
  await next_answer()
  @was_cut_off = false
}

// It asks for the setups, since every length comes from those. A visitor's refusal is an answer.
fn next_answer() {
  loop {
    _ = await Server.setups.list() catch error {
      if error.kind is :signed_out { return }
      await sleep(2s)
      continue
    }

    return
  }
}

pub view StaleOnPaper() {
  if @is_stale {
    <p class="alert danger print-only stale">
      "This was printed while the server couldn't be reached, so its figures may be out of date."
    </p>
  }
}
